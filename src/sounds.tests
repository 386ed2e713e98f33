import ./matches

fn are_alike(lines: Str, a: Str, b: Str) -> Bool {
  alphabet = Alphabet(matches.parse(lines))
  alphabet.pattern(a) == alphabet.pattern(b)
}

test "case, macrons and the kind of apostrophe don't count, in a spelling or a sound" {
  expect are_alike("", "PAHĪ", each("pahi", "pahi\u{304}"))
  expect are_alike("", "vaʻa", each("va'a", "va‘a", "va’a"))
  expect are_alike("K ’\nV w\nĀ Ŋ", "Waka", each("vaʻa", "vŋ'ā"))
}

test "other accents count, however they're typed" {
  expect not are_alike("", "pape", "papé") and are_alike("", "pape\u{301}", "PAPÉ")
  expect are_alike("", "ǖ", "ü") and not are_alike("a e", "pá", "pé")
}

test "a spelling is read from the left, by the longest sound" {
  expect are_alike("f wh h\nl r\nv w", "whare", each("fale", "hale"))
  expect not are_alike("f wh h\nl r\nv w", "whare", each("vale", "vhare"))
  expect are_alike("ab x\nbc y", "abc", "xc") and not are_alike("ab x\nbc y", "abc", "ay")
  expect are_alike("abcd x\na y", "abc", "ybc") and not are_alike("abcd x\na y", "abcd", "ybcd")
}

test "alike words have equally many pieces" {
  expect not are_alike("t k ʻ", "fetū", each("fetuʻu", "fet", "ʻfetu"))
  expect not are_alike("", "ulu", "u lu")
}

// ## Which words are alike, as NOTES.md words it

type Letter = a | b | c
type Letters = List<Letter> where it.size <= 5

fn spelled(letters: [Letter]) -> Text { letters.map(it => it.name).join("") }

fn plain_pieces(listed: [Text], spelling: Str) -> List<Text> {
  if spelling.is_empty() { return [] }
  piece: Text =
    listed.filter(it => spelling.starts_with(it)).max_by(it => it.size) else spelling[..1]
  [copy piece] + plain_pieces(listed, spelling[piece.size..])
}

fn are_plainly_alike(lines: [List<Text>], first: Str, second: Str) -> Bool {
  listed = lines.flat_map(line => line)
  (ours, theirs) = (plain_pieces(listed, first), plain_pieces(listed, second))
  if ours.size != theirs.size { return false }
  for i, piece in ours {
    if piece != theirs[i] and not lines.any(line => line.has(piece) and line.has(theirs[i])) {
      return false
    }
  }

  true
}

test "patterns agree with comparing piece by piece" (drawn: List<Letters>, words: List<Letters>) {
  listed = Set.of(drawn.map(it => spelled(it)).filter(it => 1 <= it.size <= 4)).keys()
  lines: List<List<Text>> = listed.chunks(3).filter(it => it.size > 1).map(it => List<Text>() + it)
  alphabet = Alphabet(matches.parse(lines.map(line => line.join(" ")).join("\n")))
  spellings = (words + drawn).map(it => spelled(it))
  for first in spellings {
    for second in spellings {
      expect (alphabet.pattern(first) == alphabet.pattern(second))
        == are_plainly_alike(lines, first, second)
    }
  }
}
