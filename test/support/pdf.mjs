// Reads where the text and the rules are in a PDF, as Chromium writes one.
import { inflateSync } from "node:zlib";

// Each object's dictionary, and its stream if it has one, by its number.
function objectsIn(pdf) {
  const objects = {};
  const pattern = /^(\d+) 0 obj\n(.*?)(?: stream\n(.*?)\nendstream)?\nendobj/gms;
  for (const [, number, entries, body] of pdf.toString("latin1").matchAll(pattern)) {
    const stream = () =>
      entries.includes("/FlateDecode") ? inflateSync(Buffer.from(body, "latin1")).toString() : body;
    objects[number] = { entries, stream };
  }
  return objects;
}

// Each glyph's character, and its width as a part of the font's size.
function fontFrom(objects, font) {
  const linked = key => objects[font.entries.match(`/${key} \\[?(\\d+)`)[1]];
  const characters = [], widths = [];
  const pairs = linked("ToUnicode").stream().split("endcodespacerange")[1];
  for (const [, first, last = first, code] of pairs.matchAll(/^<(\w+)>(?: <(\w+)>)? <(\w+)>$/gm)) {
    const [from, to, start] = [first, last, code].map(it => parseInt(it, 16));
    for (let at = from; at <= to; at++) characters[at] = String.fromCharCode(start + at - from);
  }

  const [, listed = "", usual] = linked("DescendantFonts").entries.match(/(?:\/W \[(.*)\]\n)?\/DW (\S+?)>/);
  for (const [, first, each, last, all] of listed.matchAll(/(\d+) (?:\[(.*?)\]|(\d+) (\S+))/g)) {
    const run = each?.split(" ") ?? Array(last - first + 1).fill(all);
    run.forEach((width, at) => widths[Number(first) + at] = width);
  }
  return glyph => ({ character: characters[glyph], width: (widths[glyph] ?? usual) / 1000 });
}

// Nothing is turned, so a transformation is a scale and a shift in each direction.
function boxAt([scaleX, scaleY, shiftX, shiftY], x, y, width, height) {
  const [left, right] = [x, x + width].map(it => it * scaleX + shiftX).sort((a, b) => a - b);
  const [top, bottom] = [y, y + height].map(it => -(it * scaleY + shiftY)).sort((a, b) => a - b);
  return { left, right, top, bottom };
}

// `area` is the part of the paper that's printed on.
function pageFrom(objects, { entries }) {
  const page = { area: null, texts: [], rules: [] }, outer = [], fonts = {};
  let space = [1, 1, 0, 0], font, size, x, y, rectangle;
  for (const line of objects[entries.match(/\/Contents (\d+)/)[1]].stream().split("\n")) {
    const words = line.split(" "), [a, b, , d, e, f] = words.map(Number);
    switch (words.at(-1)) {
      case "q": outer.push(space); break;
      case "Q": space = outer.pop(); break;
      case "cm":
        space = [a * space[0], d * space[1], e * space[0] + space[2], f * space[1] + space[3]];
        break;
      case "re":
        rectangle = boxAt(space, ...words.slice(0, 4).map(Number));
        page.area ??= rectangle;
        continue;
      case "f":
        if (rectangle && rectangle.bottom - rectangle.top < 3) page.rules.push(rectangle);
        break;
      case "S":
        for (const edge of rectangle ? [rectangle.top, rectangle.bottom] : []) {
          page.rules.push({ ...rectangle, top: edge - 0.5, bottom: edge + 0.5 });
        }
        break;
      case "Tf":
        font = fonts[words[0]] ??= fontFrom(objects, objects[words[0].slice(2)]);
        size = b;
        break;
      case "Tm":
        [x, y] = [e, f];
        page.texts.push({ text: "", left: Infinity });
        break;
      case "Tj": {
        if (words[2] === "Td") [x, y] = [x + a, y - b];
        const glyphs = words.at(-2).match(/\w{4}/g).map(it => font(parseInt(it, 16)));
        const width = size * glyphs.reduce((sum, it) => sum + it.width, 0);
        const box = boxAt(space, x, y - 0.75 * size, width, 0.9 * size), run = page.texts.at(-1);
        const text = run.text + glyphs.map(it => it.character).join("");
        Object.assign(run, box, { text, left: Math.min(run.left, box.left) });
      }
    }
    rectangle = null;
  }
  return page;
}

// Each text and rule has a left, right, top and bottom, in points. They're in the order drawn.
export function pagesOf(pdf) {
  const objects = objectsIn(pdf);
  return Object.values(objects)
    .filter(it => it.entries.startsWith("<</Type /Page\n"))
    .map(it => pageFrom(objects, it));
}
