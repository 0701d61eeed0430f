// The order of names, in which É counts as E, and Å, Ä and Ö follow Z.
import unicode

// The server compares these keys by character, which has Ä before Å, and the page's tables compare
// them as English, which takes both for A. Greek letters follow Z, in order, either way.
pub fn sort_key(name: Str) -> Text {
  letters = unicode.nfc(unicode.lower(name)).replace("é", "e")
  letters.replace("å", "α").replace("ä", "β").replace("ö", "γ")
}

// A name that's pasted in may have its ring, dots or accent as a character of their own.
expect sort_key("A\u{30a}berg-Sjo\u{308}") == sort_key("åberg-sjö")
expect sort_key("E\u{301}dling-Linde\u{301}n") == sort_key("edling-linden")
