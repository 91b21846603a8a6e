#!/usr/bin/env python3
# Prints class sets to PDF with Chromium, whose headers and footers are on as usual, and reads each
# page back. It has to have just the words of one SVG page: no address, and so no seed on a sheet.
import html, os, pathlib, re, shutil, subprocess, sys, zlib

CHROMIUM = shutil.which("chromium") or shutil.which("chromium-browser")
PAPER_WIDTHS = {"letter": 612, "A4": 595}


def print_to_pdf(path, paper, rules):
    # The command line can't choose the paper, so a copy in the same folder asks for it.
    copy = path.with_name(f"{paper}-{path.name}").resolve()
    copy.write_text(path.read_text() + f"<style>@page {{ size: {paper}; {rules} }}</style>")
    subprocess.run(
        [CHROMIUM, "--headless", "--no-sandbox", "--user-data-dir=profile",
         "--disable-background-networking", f"--print-to-pdf={copy}.pdf", copy.as_uri()],
        check=True, capture_output=True, timeout=120)
    return pathlib.Path(f"{copy}.pdf").read_bytes()


def printed_pages(pdf):
    """Each printed page's width and letters. This knows only the PDF that Chromium writes."""
    objects = dict(re.findall(r"(?s)\n(\d+) 0 obj\n(.*?)\nendobj", pdf.decode("latin-1")))

    def stream(key, owner):
        data = objects[re.search(rf"/{key} (\d+) 0 R", owner)[1]].split("stream\n", 1)[1]
        return zlib.decompressobj().decompress(data.encode("latin-1")).decode("latin-1")

    def letters_of(font):
        table = stream("ToUnicode", font).split("endcodespacerange")[1]
        letters = {}
        for first, last, text in re.findall(r"(?m)^<(\w+)> (?:<(\w+)> )?<(\w+)>$", table):
            text = bytes.fromhex(text).decode("utf-16-be")
            for step in range(int(last or first, 16) - int(first, 16) + 1):
                letters[int(first, 16) + step] = text[:-1] + chr(ord(text[-1]) + step)
        return letters

    for page in (body for body in objects.values() if body.startswith("<</Type /Page\n")):
        fonts = {name: letters_of(objects[number])
                 for name, number in re.findall(r"/(F\d+) (\d+) 0 R", page)}
        text = ""
        for name, glyphs in re.findall(r"/(F\d+) [\d.]+ Tf|<(\w+)> Tj", stream("Contents", page)):
            if name:
                font = fonts[name]
            text += "".join(font[int(glyph, 16)] for glyph in re.findall("....", glyphs))
        yield float(re.search(r"/MediaBox \[0 0 ([\d.]+)", page)[1]), text


def unspaced(text):
    return text.replace(" ", "").replace("\ufb01", "fi").replace("\ufb00", "ff")


def check(path, paper, rules=""):
    pages = re.findall(r"(?s)<svg .*?</svg>", path.read_text())
    printout = list(printed_pages(print_to_pdf(path, paper, rules)))
    assert len(printout) == len(pages) > 0, (path, paper, len(printout), len(pages))
    for page, (width, printed) in zip(pages, printout):
        drawn = html.unescape("".join(re.findall(r">([^<]*)</text>", page)))
        assert abs(width - PAPER_WIDTHS[paper]) < 1, (paper, width)
        assert unspaced(printed) == unspaced(drawn), (path, paper, printed, drawn)


if __name__ == "__main__":
    if not CHROMIUM:
        pathlib.Path(os.environ["SKIP_FILE"]).write_text("Chromium isn't installed")
        sys.exit()

    for options in ["--class 2", "--class 2 --kind rankings --couples 13",
                    "--class 1 --couples 7 --rename Ben=Emma,Ola=Wmmm"]:
        command = [os.environ["PROGRAM"], *options.split(), "--seed", "987650", "--out", "sets"]
        subprocess.run(command, check=True, capture_output=True)

    paths = sorted(pathlib.Path("sets").glob("*/*.html"))
    assert len(paths) == 9
    for path in paths:
        for paper in PAPER_WIDTHS:
            check(path, paper)

    # Margins of the teacher's own leave room for the address, which still mustn't be printed.
    check(paths[-1], "letter", "margin: 0.5in")
