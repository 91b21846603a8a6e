// Saves files that belong together, such as a sheet and its key, so that the folder never has one
// run's beside another's.
import io

pub data File { name: Text, contents: Text }

// The hidden name that it's written under. If a run is stopped, the next removes what it left.
fn File.draft(self) -> Text { ".{@name}.draft" }

// Replaces any files of the same names, and calls `announce` with each name once its file is in
// place. If one can't be written, the earlier files stay as they were.
pub fn save_together(path: Path, files: [File], announce: fn(Str)) {
  folder = io.Folder.open_or_create(path)
  _lock = folder.lock()
  remove_drafts(folder, files)
  replace_all(folder, files, announce) catch e {
    remove_drafts(folder, files) catch _ {}  // It's the first failure that has to be reported.
    fail e
  }
}

fn replace_all(folder: io.Folder, files: [File], announce: fn(Str)) {
  // No old file goes until all the new ones are written.
  claim before io.Folder.remove(_, _, _) {
    every file in files {
      io.Folder.stage(data: file.contents, at: file.draft()) returned _
    }
  }

  // No new file appears until all the old ones have gone.
  claim before io.Folder.rename(_, _, _, _, _) {
    every file in files { io.Folder.remove(path: file.name) returned _ }
  }

  for file in files { write_draft(folder, file) }
  for file in files { folder.remove(file.name) }
  for file in files {
    folder.rename(file.draft(), file.name)
    announce(file.name)
  }
}

fn write_draft(folder: io.Folder, file: File) {
  // Opening the old file refuses a link or a read-only file, which could otherwise be removed.
  if folder.exists(file.name) { _ = folder.open_to_write(file.name, create: false) }
  folder.stage(file.name, file.contents, at: file.draft()) catch e {
    fail folder.error(file.name, e.reason)  // A teacher wouldn't know the draft's name.
  }
}

fn remove_drafts(folder: io.Folder, files: [File]) {
  for file in files { folder.remove(file.draft(), durable: false) }
}
