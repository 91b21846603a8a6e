<style>
/* Each picture has its own margins. A browser would print the file's address in any others, and a
   student mustn't see the folder's name. If margins are asked for anyway, the empty header and
   footer take the place of the browser's. */
@page { margin: 0; @top-center { content: ""; } @bottom-center { content: ""; } }
body { margin: 0; }
svg { display: block; width: 100%; height: auto; break-inside: avoid; }
svg + svg { break-before: page; }
@media screen {
  body { background: #c9c4ce; }
  svg { max-width: 800px; margin: 16px auto; }
}
</style>
