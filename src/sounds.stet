// How spellings and sounds are read when they're compared.
import unicode

const macron = "\u{304}"

// Drops the differences that don't count: case, macrons, and the ways of typing an ʻokina.
pub fn folded(text: Str) -> Text {
  plain = unicode.fold_simple(unicode.nfd(text)).replace(macron, "")
  unicode.nfc(plain.replace("'", "ʻ").replace("‘", "ʻ").replace("’", "ʻ"))
}
