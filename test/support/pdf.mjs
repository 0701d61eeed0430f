// Reads the text of a PDF that Chromium has printed. It knows only what Chromium writes.
import { inflateSync } from "node:zlib"

// Gives each page's text with no spaces, since a PDF doesn't keep those at the ends of lines.
export function pageTexts(pdf) {
  const found = pdf.toString("latin1").matchAll(/(\d+) 0 obj\n(.*?)\nendobj/gs)
  const objects = new Map([...found].map(([, id, body]) => [id, body]))
  const linked = (body, name) => objects.get(body.match(`/${name} (\\d+) 0 R`)[1])

  return [...objects.values()].filter(body => body.startsWith("<</Type /Page\n")).map(page => {
    let letters, text = ""
    const drawing = stream(linked(page, "Contents"))
    for (const [, font, glyphs] of drawing.matchAll(/\/(F\d+) [\d.]+ Tf|<(\w+)> Tj/g)) {
      if (font) letters = lettersByGlyph(stream(linked(linked(page, font), "ToUnicode")))
      else text += numbers(glyphs).map(glyph => letters.get(glyph)).join("")
    }
    return unspaced(text)
  })
}

// This also takes ligatures apart, such as the one for "fi".
export const unspaced = text => text.normalize("NFKC").replace(/\s/g, "")

function stream(body) {
  const [, head, bytes] = body.match(/(.*?) stream\n(.*)/s)
  return head.includes("/FlateDecode") ? String(inflateSync(Buffer.from(bytes, "latin1"))) : bytes
}

// Each line has a glyph or a range of them, and then the first one's text.
function lettersByGlyph(table) {
  const letters = new Map()
  const lines = table.split("endcodespacerange")[1].matchAll(/^<(\w+)> (?:<(\w+)> )?<(\w+)>$/gm)
  for (const [, first, last = first, text] of lines) {
    const [from, to] = numbers(first + last)
    for (let glyph = from; glyph <= to; glyph++) {
      letters.set(glyph, String.fromCharCode(...numbers(text).map(code => code + glyph - from)))
    }
  }
  return letters
}

const numbers = hex => hex.match(/.{4}/g).map(digits => parseInt(digits, 16))
