// Everything that a list's results rest on. No result is saved. Each is worked out afresh from
// this, so there's nowhere for a withdrawn word to linger.
import calls
import ./access { Member }
import ./comparison { Item, Row }
import ./state { Meaning, SharedWord, State }

pub data NamedLanguage { key id: Text, name: Text, place: Text }

// One meaning. `words` has its shared words with their ids, and `row` has them as they're compared.
pub data Entry { id: Text, meaning: Meaning, words: List<(Text, SharedWord)>, row: Row }

// The entries leave out the meanings that are set aside.
pub data Evidence { languages: List<NamedLanguage>, entries: List<Entry> }

pub fn gather(db: State, member: Member) -> Evidence {
  languages =
    member.languages(db).map((id, it) => NamedLanguage { id, name: it.name, place: it.place })
  var positions = Map<Text, Int>()
  for position, language in languages { positions[language.id] = position }

  var entries = List<Entry>()
  for id, meaning in member.meanings(db) {
    if meaning.is_set_aside { continue }
    words = member.shared_words(db, id)
    row = words.map(((_, shared)) => Item {
      language: positions.get(shared.language_id)
        else panic("a speaker's language is on their list"),
      group: shared.group,
    })

    entries.push(Entry { id, meaning, words, row })
  }

  Evidence { languages, entries }
}

pub fn Evidence.position_of(self, language_id: Str) -> Size {
  @languages.find_where(it => it.id == language_id)
    else fail calls.not_found("That language isn't on this list.")
}
