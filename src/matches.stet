// A list's sound matches, as its linguist writes them.
import calls { Edit }
import unicode
import server/backend { User }
import ./access
import ./sounds
import ./state { max_sound_lines, Sound, SoundLine, SoundMatches, State }
import ./terms

// Each line has sounds that correspond, as in "f wh h".
pub data MatchDetails { lines: Text }

fn MatchDetails.new(matches: SoundMatches) -> MatchDetails {
  MatchDetails { lines: matches.lines.map(line => line.join(" ")).join("\n") }
}

export query all(user: User, db: State, list_id: Text) -> MatchDetails {
  claim succeeds == terms.is_linguist(db, list_id, user.id)

  MatchDetails(access.sound_matches(db, user, list_id))
}

export mutation update(
  user: User,
  edit db: State,
  list_id: Text,
  change: Edit<MatchDetails>,
) -> MatchDetails {
  // So no group or score changes.
  claim identical(db, State { ..old db, sound_matches: db.sound_matches })

  matches = parse(change.over(MatchDetails(access.sound_matches(db, user, list_id))).lines)
  db.sound_matches.put(list_id, matches)
  MatchDetails(matches)
}

pub fn parse(text: Str) -> SoundMatches {
  var lines = List<SoundLine>(), first_lines = Map<Text, Int>()
  for index, typed in text.lines() {
    number = index + 1
    if unicode.trim(typed).is_empty() { continue }
    if lines.size >= max_sound_lines {
      fail refusal(number, "a list can have up to {max_sound_lines} lines.")
    }

    line = parse_line(typed, number)
    for sound in line {
      if first_lines.get(sounds.folded(sound)) is some(first) {
        fail refusal(number, "“{sound}” is the same as a sound that's already on line {first}.")
      }

      first_lines[sounds.folded(sound)] = number
    }

    lines.push(line)
  }

  SoundMatches { lines }
}

fn parse_line(typed: Str, number: Int) -> SoundLine {
  listed = unicode.words(typed).map(word => parse_sound(word, number))
  SoundLine.of(listed)
    else fail refusal(number, "a line needs 2 to 10 sounds, with spaces between.")
}

fn parse_sound(typed: Str, number: Int) -> Sound {
  sound =
    Sound.of(unicode.nfc(typed)) else fail refusal(number, "a sound can have up to 4 characters.")
  if sounds.folded(sound).is_empty() { fail refusal(number, "a macron alone isn't a sound.") }
  sound
}

fn refusal(line_number: Int, reason: Str) -> calls.CallError {
  calls.invalid("Line {line_number}: {reason}", field: "lines")
}
