// Reads the text of a PDF that Chromium wrote, which leaves out any letter that's cut off.
import { inflateSync } from "node:zlib";

const matches = (text, pattern) => [...text.matchAll(pattern)];
const letters = (hex) => String.fromCharCode(...hex.match(/.{4}/g).map((it) => parseInt(it, 16)));

// Returns each page's text in the order that it was drawn, with no white space.
export function pagesOf(pdf) {
  const objects = new Map(
    matches(pdf.toString("latin1"), /(\d+) 0 obj\n(.*?)\nendobj/gs).map((it) => [it[1], it[2]]),
  );
  const stream = (id) => {
    const packed = objects.get(id).match(/stream\n(.*)\nendstream/s)[1];
    return inflateSync(Buffer.from(packed, "latin1")).toString("latin1");
  };

  const font = (id) => {
    const table = stream(objects.get(id).match(/\/ToUnicode (\d+)/)[1]), glyphs = new Map();
    for (const [, body] of matches(table, /beginbf(?:char|range)\n(.*?)endbf/gs)) {
      for (const [, first, last, text] of matches(body, /^<(\w+)> (?:<(\w+)> )?<(\w+)>$/gm)) {
        const start = parseInt(first, 16);
        glyphs.set(start, letters(text));
        for (let glyph = start + 1; glyph <= parseInt(last ?? first, 16); glyph++) {
          glyphs.set(glyph, String.fromCharCode(parseInt(text, 16) + glyph - start));
        }
      }
    }

    return { glyphs, code: objects.get(id).includes("/Type0") ? /.{4}/g : /.{2}/g };
  };

  return [...objects.values()].filter((it) => /\/Type \/Page\b/.test(it)).map((page) => {
    const drawing = stream(page.match(/\/Contents (\d+)/)[1]);
    let text = "", current;
    for (const [, name, shown] of matches(drawing, /\/(F\d+) [\d.]+ Tf|<(\w+)> Tj/g)) {
      if (name) current = font(page.match(`/${name} (\\d+) 0 R`)[1]);
      for (const code of shown?.match(current.code) ?? []) {
        text += current.glyphs.get(parseInt(code, 16)) ?? "";
      }
    }

    return text.replace(/\s/g, "");
  });
}
