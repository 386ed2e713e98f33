// Which spellings are alike, by a list's sound matches.
import unicode
import ./state { SoundMatches }

const macron = "\u{304}"

// Drops the differences that don't count: case, macrons, and the ways of typing an ʻokina.
pub fn folded(text: Str) -> Text {
  plain = unicode.fold_simple(unicode.nfd(text)).replace(macron, "")
  unicode.nfc(plain.replace("'", "ʻ").replace("‘", "ʻ").replace("’", "ʻ"))
}

// A listed sound, of which only the line matters, or else one character.
pub type Piece = sound(line: Int) | character(Char)

// No sound is on two lines, so two spellings are alike just if they have the same pattern.
pub type Pattern = List<Piece>

// Sound matches, ready for reading many spellings. `longest` counts a folded sound's characters.
pub type Alphabet { lines_by_sound: Map<Text, Int> = Map(), longest: Int = 0 }

pub fn Alphabet.new(matches: SoundMatches) -> Alphabet {
  var alphabet = Alphabet {}
  for index, line in matches.lines {
    for sound in line.map(it => folded(it)) {
      alphabet.longest = max(alphabet.longest, sound.char_count())
      alphabet.lines_by_sound[sound] = index
    }
  }

  alphabet
}

pub fn Alphabet.pattern(self, spelling: Str) -> Pattern {
  plain = folded(spelling)
  var pieces = Pattern(), rest: Str = plain
  loop {
    if @longest_sound(rest) is some((size, line)) {
      pieces.push(:sound(line))
      rest = rest[size..]
    } else {
      pieces.push(:character(rest.next_char() else return pieces))
    }
  }
}

// The size in bytes of the longest sound that the text begins with, and its line.
fn Alphabet.longest_sound(self, text: Str) -> (Size, Int)? {
  for length in reverse 1..=@longest {
    start = text.first_chars(length)
    if @lines_by_sound.get(start) is some(line) { return (start.size, line) }
  }

  none
}
