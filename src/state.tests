// These tests break each rule in `State.rules` on purpose. The mutations never do, so nothing else
// would notice if a rule were weakened or removed.

// Lena is the linguist of two lists, and the second is empty. She and Ana speak Tongan, and so did
// Rex until he was removed. Nobody has joined Niuean. Ana has shared a word that's grouped, one
// that's borrowed and one that waits, and Rex has left one shared.
fn sample_state() -> State {
  var db = State {}
  db.lists.insert("list", list_of("lena"))
  db.lists.insert("second", list_of("lena"))
  db.meanings.insert("water", Meaning { list_id: "list", gloss: "water", hint: "" })
  db.meanings.insert("hand", Meaning { list_id: "list", gloss: "hand", hint: "" })
  db.languages.insert("tongan", language_named("Tongan"))
  db.languages.insert("niuean", language_named("Niuean"))
  db.speakers.insert(("tongan", "ana"), Speaker { list_id: "list" })
  db.speakers.insert(("tongan", "lena"), Speaker { list_id: "list" })
  db.speakers.insert(("tongan", "rex"), Speaker { list_id: "list", is_removed: true })
  db.shared_words.insert("vai", shared_by("ana", group: 1))
  db.shared_words.insert("loan", shared_by("ana", is_borrowed: true))
  db.shared_words.insert("waiting", shared_by("ana"))
  db.shared_words.insert("rex's", shared_by("rex"))
  db.notebooks.insert(("tongan", "ana"), Private("ana", Notebook {}))
  db
}

fn shared_by(
  speaker_id: Str,
  spelling: Str = "vai",
  meaning_id: Str = "water",
  note: Str = "",
  group: Int? = none,
  is_borrowed: Bool = false,
) -> SharedWord {
  word = Word { meaning_id, asked_as: "water", spelling, note }
  SharedWord { language_id: "tongan", speaker_id, word, group, is_borrowed }
}

fn language_named(name: Str) -> Language {
  Language { list_id: "list", name, place: "", invitation: "{name}'s code" }
}

fn list_of(linguist_id: Str) -> WordList {
  WordList { linguist_id, title: "List", introduction: "" }
}

fn is_allowed(user_id: Str, role: Int = 0, make_edit: fn(edit State)) -> Bool {
  before = sample_state()
  var after = copy before, tx = saved_state.fake_tx(user_id, Moment.epoch(), role)
  make_edit(edit after)
  saved_state.run_rules(before, after, edit tx)
  tx.broken_rule is none
}

test "only staff can set someone else's name" {
  expect is_allowed("ann", db => db.names.put("ann", "Ann"))
  expect not is_allowed("bo", db => db.names.put("ann", "Ann"))
  expect is_allowed("bo", Role.staff.rank(), db => db.names.put("ann", "Ann"))
}

test "only its linguist can start or change a list" {
  expect is_allowed("mal", db => db.lists.put("new", list_of("mal")))
  expect not is_allowed("mal", db => db.lists.put("new", list_of("lena")))
  expect not is_allowed("mal", Role.admin.rank(), db => db.lists.put("list", list_of("mal")))
}

test "nobody starts more lists than the limit" {
  count = each(100, 101)
  is_saved = is_allowed("mal", db => {
    for number in 0..count { db.lists.insert("{number}", list_of("mal")) }
  })

  expect is_saved == (count == 100)
}

test "only a list's linguist writes its meanings" {
  fire = Meaning { list_id: "list", gloss: "fire", hint: "" }
  expect is_allowed("lena", db => db.meanings.put("fire", fire))
  expect not is_allowed("ana", db => db.meanings.put(each("fire", "water"), fire))
}

test "only a list's linguist writes its sound matches" {
  matches = SoundMatches { lines: [["l", "r"]] }
  expect is_allowed("lena", db => db.sound_matches.put("list", matches))
  expect not is_allowed("ana", Role.admin.rank(), db => db.sound_matches.put("list", matches))
}

test "only a list's linguist chooses its languages" {
  samoan = language_named("Samoan")
  expect is_allowed("lena", db => db.languages.put("samoan", samoan))
  expect not is_allowed("ana", db => db.languages.put(each("samoan", "tongan"), samoan))
}

test "speakers join by themselves, and only the linguist removes them or lets them back in" {
  current = Speaker { list_id: "list" }
  expect is_allowed("bo", db => db.speakers.put(("tongan", "bo"), current))
  expect not is_allowed("lena", db => db.speakers.put(("tongan", "bo"), current))
  expect is_allowed("lena", db => db.speakers.put(("tongan", "rex"), current))
  expect not is_allowed(each("rex", "ana"), db => db.speakers.put(("tongan", "rex"), current))
}

test "only its speaker can change an unshared word" {
  expect is_allowed("ana", db => db.notebooks.remove(("tongan", "ana")))
  expect not is_allowed("lena", db => db.notebooks.remove(("tongan", "ana")))
  expect not is_allowed(
    "ana",
    db => db.notebooks.put(("tongan", "ana"), Private("lena", Notebook {})),
  )
}

test "only its speaker can share, change or withdraw a word" {
  expect is_allowed("ana", db => db.shared_words.remove("vai"))
  expect not is_allowed("lena", db => db.shared_words.remove("vai"))
  expect not is_allowed(
    "lena",
    db => db.shared_words.put(each("vai", "new"), shared_by("ana", spelling: "wai")),
  )
}

test "a word is shared by a current speaker, for a meaning on their list" {
  expect is_allowed("ana", db => db.shared_words.put("new", shared_by("ana")))
  expect not is_allowed(
    "ana",
    db => db.shared_words.put("new", shared_by("ana", meaning_id: "sun")),
  )
  outsider = each("rex", "mal")
  expect not is_allowed(outsider, db => db.shared_words.put("new", shared_by(outsider)))
}

test "a removed speaker can withdraw a shared word, but not edit it" {
  expect is_allowed("rex", db => db.shared_words.remove("rex's"))
  edited = each(shared_by("rex", spelling: "wai"), shared_by("rex", note: "Fresh water"))
  expect not is_allowed("rex", db => db.shared_words.put("rex's", edited))
}

test "only the linguist groups a word, and a respelled one is ungrouped" {
  expect is_allowed("lena", db => db.shared_words.put("vai", shared_by("ana", group: 2)))
  expect not is_allowed(
    "ana",
    db => db.shared_words.put(each("vai", "new"), shared_by("ana", group: 2)),
  )
  expect is_allowed("ana", db => db.shared_words.put("vai", shared_by("ana", spelling: "wai")))
  expect not is_allowed(
    "ana",
    db => db.shared_words.put("vai", shared_by("ana", spelling: "wai", group: 1)),
  )
}

test "only the linguist takes a word out of its group, unless it's respelled" {
  expect is_allowed("lena", db => db.shared_words.put("vai", shared_by("ana")))
  expect not is_allowed(
    each("ana", "rex", "mal"),
    each(0, Role.admin.rank()),
    db => db.shared_words.put("vai", shared_by("ana")),
  )
}

test "a speaker's new note leaves their word in its group" {
  noted = shared_by("ana", note: "Fresh water")
  expect is_allowed("ana", db => db.shared_words.put("vai", SharedWord { ..noted, group: 1 }))
  expect not is_allowed("ana", db => db.shared_words.put("vai", noted))
}

test "even the linguist's own word is shared outside any group, unless its meaning is new" {
  expect is_allowed("lena", db => db.shared_words.put("new", shared_by("lena")))
  expect not is_allowed("lena", db => db.shared_words.put("new", shared_by("lena", group: 1)))
  expect is_allowed("lena", db => {
    db.meanings.put("fire", Meaning { list_id: "list", gloss: "fire", hint: "" })
    db.shared_words.put("new", shared_by("lena", meaning_id: "fire", group: 1))
  })
}

// No shared word is for "hand" or by Lena, but an unshared one might be.
test "the linguist can't delete anything that a word might depend on" {
  expect not is_allowed("lena", db => db.lists.remove("list"))
  expect not is_allowed("lena", db => db.meanings.remove(each("water", "hand")))
  expect not is_allowed("lena", db => db.speakers.remove(("tongan", each("ana", "rex", "lena"))))
  expect not is_allowed("lena", db => db.languages.remove("tongan"))
  expect is_allowed("lena", db => db.languages.remove("niuean"))
}

test "the linguist can't move a meaning, a speaker or a joined language to another list" {
  expect not is_allowed("lena", db => {
    _ = db.meanings.update("water", it => { it.list_id = "second" })
  })

  expect not is_allowed("lena", db => {
    _ = db.speakers.update(("tongan", "ana"), it => { it.list_id = "second" })
  })

  expect not is_allowed("lena", db => {
    _ = db.languages.update("tongan", it => { it.list_id = "second" })
  })
}

// A group's number means something else under another meaning.
test "a speaker can't take a group along to another meaning" {
  moved = shared_by("ana", meaning_id: "hand", group: 1)
  expect not is_allowed("ana", db => db.shared_words.put("vai", moved))
}

test "only the linguist marks a word as borrowed, or takes the mark off" {
  user_id = each("lena", "ana")
  (marked, plain) = (shared_by("ana", is_borrowed: true), shared_by("ana"))
  expect is_allowed(user_id, db => db.shared_words.put("waiting", marked)) == (user_id == "lena")
  expect is_allowed(user_id, db => db.shared_words.put("loan", plain)) == (user_id == "lena")
}

test "a speaker's new note can neither add nor clear the mark, and a new spelling has to clear it" {
  for is_borrowed in [true, false] {
    noted = shared_by("ana", note: "From English", is_borrowed: is_borrowed)
    expect is_allowed("ana", db => db.shared_words.put("loan", noted)) == is_borrowed
    expect is_allowed("ana", db => db.shared_words.put("waiting", noted)) != is_borrowed
    respelled = shared_by("ana", spelling: "wai", is_borrowed: is_borrowed)
    expect is_allowed("ana", db => db.shared_words.put("loan", respelled)) != is_borrowed
  }
}

test "even the linguist's own word isn't borrowed when it's shared" {
  expect not is_allowed(
    "lena",
    db => db.shared_words.put("new", shared_by("lena", is_borrowed: true)),
  )
}
