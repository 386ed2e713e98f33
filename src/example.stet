// A list to practice on. Nobody may give a word in another's name, so whoever loads it is its
// linguist and the speaker of all its languages.
import server/backend { Tx, User }
import ./access
import ./state {
  Gloss, Language, LanguageName, Meaning, Place, SharedWord, SoundLine, SoundMatches, Speaker,
  Spelling, State, Word, WordList,
}

const introduction = "Dictionary words to practice on. You're the linguist, and every speaker too."

const languages: List<(LanguageName, Place)> = [
  ("Fijian", "Viti Levu"), ("Tongan", "Tongatapu"), ("Samoan", "Upolu"), ("Tahitian", "Tahiti"),
  ("Māori", "Aotearoa"), ("Hawaiian", "Hawaiʻi"),
]

const sound_lines: List<SoundLine> = [["f", "wh", "h"], ["l", "r"], ["t", "k", "ʻ"], ["v", "w"]]

// Each line has a meaning, and then each language's words. A word's group follows a colon.
const word_table = """
  water | wai:1      | vai:1    | vai:1    | pape:2 vai:1 | wai:1    | wai:1
  hand  | liga:1     | nima:1   | lima:1   | rima:1       | ringa:1  | lima:1
  eye   | mata:1     | mata:1   | mata:1   | mata:1       | mata:1   | maka:1
  fire  | bukawaqa:1 | afi:2    | afi:2    |              | ahi:2    | ahi:2
  moon  | vula:1     | māhina:2 | māsina:2 | ʻāvaʻe:3     | marama:4 | mahina:2
  sun   | siga:1     | laʻā:2   | lā:2     | mahana:3     | rā:2     | lā:2
  fish  | ika:1      | ika:1    | iʻa:1    | iʻa:1        | ika:1    |
  head  | ulu:1      | ʻulu:1   | ulu:1    | upoʻo:2      | upoko:2  | poʻo:2
  tooth | bati:1     | nifo:2   | nifo:2   | niho:2       | niho:2   | niho:2
  sky   |            | langi:1  | lagi:1   |              | rangi:1  | lani:1
  house | vale       | fale     | fale     | fare         | whare    | hale
  star  | kalokalo:1 | fetuʻu:2 | fetū:2   |              | whetū    | hōkū
  rain  | uca:1      | ʻuha:1   |          |              |          |
  canoe |            |          |          |              |          |
  """

export mutation load(user: User, edit db: State, edit tx: Tx) -> Text {
  access.check_may_start_list(db, user)
  list_id = tx.new_id()
  db.lists.insert(list_id, WordList {
    linguist_id: user.id,
    title: "An example from six islands",
    introduction,
  })

  db.sound_matches.insert(list_id, SoundMatches { lines: sound_lines })
  var language_ids = List<Text>()
  for (name, place) in languages {
    id = tx.new_id()
    db.languages.insert(id, Language { list_id, name, place, invitation: tx.new_id() })
    db.speakers.insert((id, user.id), Speaker { list_id })
    language_ids.push(id)
  }

  for (gloss, entries) in read_table() {
    invariant only_adds_to_new_meanings(old db, db)
    invariant every id: Text {
      if (old db).meanings.has(id) { db.meanings.has(id) }
    }

    meaning_id = tx.new_id()
    db.meanings.insert(meaning_id, Meaning { list_id, gloss, hint: "" })
    for TableEntry { column, spelling, group } in entries {
      word = Word { meaning_id, asked_as: gloss, spelling, note: "" }
      shared = SharedWord { language_id: language_ids[column], speaker_id: user.id, word, group }
      db.shared_words.insert(tx.new_id(), shared)
    }
  }

  list_id
}

// No word has changed, and each that has been added is for a meaning that's new too.
spec fn only_adds_to_new_meanings(before: State, after: State) -> Bool {
  every id: Text {
    match (before.shared_words.row(id), after.shared_words.row(id)) {
      (none, some(added)) => before.meanings.row(added.word.meaning_id) is none
      (was, now) => now == was
    }
  }
}

data TableEntry { column: Int, spelling: Spelling, group: Int? }

fn read_table() -> List<(Gloss, List<TableEntry>)> {
  word_table.lines().map(line => read_line(line))
}

fn read_line(line: Str) -> (Gloss, List<TableEntry>) {
  cells = line.split('|').list()
  var entries = List<TableEntry>()
  for column, cell in cells[1..] {
    for word in cell.words() {
      (spelling, group) = word.cut(':')
      entries.push(TableEntry { column, spelling, group: group?.to_int() })
    }
  }

  (Gloss.of(cells[0].trim()) else panic("each line begins with a meaning"), entries)
}
