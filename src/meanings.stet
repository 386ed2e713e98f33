// The everyday meanings that a list asks for.
import calls { Edit }
import fields
import unicode
import server/backend { Tx, User }
import ./access
import ./state { Gloss, Hint, Meaning, State }
import ./terms

// Every pair of languages is compared on every meaning whenever the results are shown.
const max_meanings = 1_000

pub data MeaningDetails { gloss: Gloss, hint: Hint = "" }
pub data ListedMeaning { key id: Text, gloss: Gloss, hint: Hint, is_set_aside: Bool }
pub ListedMeaning is fields.Fields

export query all(user: User, db: State, list_id: Text) -> List<ListedMeaning> {
  claim succeeds == terms.is_linguist(db, list_id, user.id)

  access.linguist(db, user, list_id).meanings(db).map((id, meaning) => {
    Meaning { gloss, hint, is_set_aside, .. } = meaning
    ListedMeaning { id, gloss, hint, is_set_aside }
  })
}

// Adds a meaning for each line, unless the line says nothing new, and returns how many it added.
export mutation add(user: User, edit db: State, edit tx: Tx, list_id: Text, lines: Text) -> Int {
  // No wording or hint is lost, whether it's in a line or was on the list already.
  claim if succeeds {
    every line in lines.lines() { unicode.trim(line).is_empty() or asks_for(db, list_id, line) }
  }

  claim keeps_meanings(old db, db)

  old_count = access.linguist(db, user, list_id).meanings(db).size
  var added = 0
  for index, line in lines.lines() {
    invariant keeps_meanings(old db, db)
    invariant every it in lines.lines()[..index] {
      unicode.trim(it).is_empty() or asks_for(db, list_id, it)
    }

    number = index + 1
    if unicode.trim(line).is_empty() { continue }
    MeaningDetails { gloss, hint } = parse_line(line) else fail refusal(
      number,
      "needs a meaning of up to 60 characters, and a hint of no more than 200.",
    )

    // An earlier line's meaning is on the list by now, so this finds that too.
    if find(db, list_id, gloss) is some((_, listed)) {
      if listed.is_set_aside {
        fail refusal(
          number,
          "has “{gloss}”, which is set aside. You can bring it back from the list.",
        )
      }

      if hint.is_empty() or hint == listed.hint { continue }
      fail refusal(
        number,
        "repeats “{gloss}” with a different hint. The difference belongs in the wording.",
      )
    }

    if old_count + added >= max_meanings {
      fail calls.invalid("A list can have up to 1,000 meanings.", field: "lines")
    }

    db.meanings.insert(tx.new_id(), Meaning { list_id, gloss, hint })
    added += 1
  }

  if added == 0 {
    fail calls.invalid("Enter a meaning that isn't on the list yet.", field: "lines")
  }

  added
}

fn refusal(line_number: Int, reason: Str) -> calls.CallError {
  calls.invalid("Line {line_number} {reason}", field: "lines")
}

// Speakers are asked for a meaning that has this line's wording, and its hint if it gives one.
spec fn asks_for(db: State, list_id: Str, line: Str) -> Bool {
  parse_line(line) is some(typed) and any id: Text {
    terms.is_asked(db, list_id, id)
      and db.meanings.row(id) is some(meaning)
      and unicode.name_key(meaning.gloss) == unicode.name_key(typed.gloss)
      and (typed.hint == "" or meaning.hint == typed.hint)
  }
}

spec fn keeps_meanings(before: State, after: State) -> Bool {
  every id: Text {
    if before.meanings.row(id) is some(meaning) { after.meanings.row(id) == meaning }
  }
}

export mutation update(
  user: User,
  edit db: State,
  id: Text,
  change: Edit<MeaningDetails>,
) -> MeaningDetails {
  saved = access.meaning_to_change(db, user, id)
  details = change.over(MeaningDetails { gloss: saved.gloss, hint: saved.hint })
  if find(db, saved.list_id, details.gloss) is some((other_id, _)) and other_id != id {
    fail calls.invalid("The list already has that meaning.", field: "gloss")
  }

  db.meanings.put(id, Meaning { ..saved, gloss: details.gloss, hint: details.hint })
  details
}

// A meaning is never deleted. That would either destroy unshared words, or reveal them by refusing.
export mutation set_aside(user: User, edit db: State, id: Text, is_set_aside: Bool) {
  saved = access.meaning_to_change(db, user, id)
  db.meanings.put(id, Meaning { ..saved, is_set_aside })
}

fn find(db: State, list_id: Str, gloss: Str) -> (Text, Meaning)? {
  db.meanings.find(it => it.gloss, (list_id, unicode.name_key(gloss)))
}

// Reads a line such as "hand" or "water; the kind that you drink". A tab also starts the hint, so
// that two columns can be pasted from a spreadsheet.
fn parse_line(line: Str) -> MeaningDetails? {
  (gloss, hint) = line.cut(if line.has('\t') { '\t' } else { ';' })
  MeaningDetails {
    gloss: try Gloss.of(unicode.trim(gloss)),
    hint: try Hint.of(unicode.trim(hint else "")),
  }
}
