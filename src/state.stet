// What the server saves, and the rules that it follows. Rows are held in memory, and each change is
// synced to a log on disk before the reply is sent.
import unicode
import server/members
import server/private_rows { Private }
import server/saved_state
import server/store
import ../share/moves { Judged }
import ./roles { Role }
import ./rules

// A form shows the message that follows each `where`.
pub type UserName = Text
  where not it.is_blank() and it.char_count() <= 100, "Enter a name of up to 100 characters."

pub type Title = Text
  where not it.is_blank() and it.char_count() <= 80, "Enter a title of up to 80 characters."

pub type Introduction = Text
  where it.char_count() <= 1_000, "Keep the introduction to 1,000 characters."

pub type Gloss = Text
  where not it.is_blank() and it.char_count() <= 60, "Enter a meaning of up to 60 characters."

pub type Hint = Text where it.char_count() <= 200, "Keep the hint to 200 characters."

pub type LanguageName = Text
  where not it.is_blank() and it.char_count() <= 40, "Enter a name of up to 40 characters."

pub type Place = Text where it.char_count() <= 60, "Keep the place to 60 characters."

pub type Spelling = Text
  where not it.is_blank() and it.char_count() <= 80, "Enter a word of up to 80 characters."

pub type Note = Text where it.char_count() <= 300, "Keep the note to 300 characters."

// For each linguist. A list is never deleted, so without this one account could fill the server.
pub const max_lists = 100

pub data WordList {
  linguist_id: Text,
  title: Title,
  introduction: Introduction,
  is_put_away: Bool = false,
}

pub data ListIndexes { linguist: store.Index<Text> }

pub ListIndexes is store.Indexes<Text, WordList> {
  fn add_keys(edit self, _id: Text, list: WordList) { @linguist.add(list.linguist_id) }
}

// A meaning that's set aside isn't asked for or compared.
pub data Meaning { list_id: Text, gloss: Gloss, hint: Hint, is_set_aside: Bool = false }

pub data MeaningIndexes { list: store.Index<Text>, gloss: store.Index<(Text, Text)> }

pub MeaningIndexes is store.Indexes<Text, Meaning> {
  fn add_keys(edit self, _id: Text, meaning: Meaning) {
    @list.add(meaning.list_id)
    @gloss.add_unique((meaning.list_id, unicode.name_key(meaning.gloss)))
  }
}

// `invitation` is the secret code in the link by which its speakers join.
pub data Language { list_id: Text, name: LanguageName, place: Place, invitation: Text }

pub data LanguageIndexes {
  list: store.Index<Text>,
  name: store.Index<(Text, Text)>,
  invitation: store.Index<Text>,
}

pub LanguageIndexes is store.Indexes<Text, Language> {
  fn add_keys(edit self, _id: Text, language: Language) {
    @list.add(language.list_id)
    @name.add_unique((language.list_id, unicode.name_key(language.name)))
    @invitation.add_unique(language.invitation)
  }
}

// A language's id and a user's. One person may speak several languages.
pub type SpeakerKey = (Text, Text)

pub data Speaker { list_id: Text, is_removed: Bool = false }

// `current` has the list's id and the user's, unless they've been removed.
pub data SpeakerIndexes { user: store.Index<Text>, current: store.Index<(Text, Text)> }

pub SpeakerIndexes is store.Indexes<SpeakerKey, Speaker> {
  fn add_keys(edit self, key: SpeakerKey, speaker: Speaker) {
    @user.add(key.1)
    if not speaker.is_removed { @current.add((speaker.list_id, key.1)) }
  }
}

// `asked_as` is how its meaning was worded when the speaker gave it.
pub data Word { meaning_id: Text, asked_as: Gloss, spelling: Spelling, note: Note }

// One speaker's unshared words in one language, by id.
pub data Notebook { words: Map<Text, Word> = Map() }

// A meaning's words that have the same `group` are judged to share an ancestor.
pub data SharedWord {
  language_id: Text,
  speaker_id: Text,
  word: Word,
  group: Int? = none,
  is_borrowed: Bool = false,
} where not is_borrowed or group is none

pub fn SharedWord.is_waiting(self) -> Bool { moves.is_waiting(@group, @is_borrowed) }

pub fn SharedWord.judged(self, id: Str) -> Judged {
  Judged { id, spelling: @word.spelling, group: @group, is_borrowed: @is_borrowed }
}

pub data WordIndexes { meaning: store.Index<Text>, speaker: store.Index<SpeakerKey> }

pub WordIndexes is store.Indexes<Text, SharedWord> {
  fn add_keys(edit self, _id: Text, shared: SharedWord) {
    @meaning.add(shared.word.meaning_id)
    @speaker.add((shared.language_id, shared.speaker_id))
  }
}

pub const max_sound_lines = 40

pub type Sound = Text where 1 <= it.char_count() <= 4

// Sounds that correspond between languages, as the linguist spelled them.
pub type SoundLine = List<Sound> where 2 <= it.size <= 10

pub data SoundMatches { lines: List<SoundLine> = [] } where lines.size <= max_sound_lines

// A key that's a Text is the row's id, unless a comment says otherwise.
pub type State {
  // By user id. Show these to others, and not email addresses.
  pub names: store.Table<Text, UserName> = store.Table(),
  pub lists: store.Table<Text, WordList, store.InMemory, ListIndexes> = store.Table(),
  pub meanings: store.Table<Text, Meaning, store.InMemory, MeaningIndexes> = store.Table(),
  pub languages: store.Table<Text, Language, store.InMemory, LanguageIndexes> = store.Table(),
  pub speakers: store.Table<SpeakerKey, Speaker, store.InMemory, SpeakerIndexes> = store.Table(),
  pub shared_words: store.Table<Text, SharedWord, store.InMemory, WordIndexes> = store.Table(),
  pub notebooks: store.Table<SpeakerKey, Private<Notebook>> = store.Table(),
  pub sound_matches: store.Table<Text, SoundMatches> = store.Table(),  // by list id
}

pub State is store.Tables

pub const database = saved_state.Database<State>.new()

// Users sign in with an email address that they've shown is theirs. Their session is in a cookie.
pub const store_options: saved_state.Options = saved_state.Options {
  members: members.Options {
    token_transport: :cookie,
    names: :confirmed_emails,
    // So that an admin who leaves can be removed by another. Any admin can then demote or disable
    // the rest.
    top_role: Role.admin.rank(),
  },
}

pub State is saved_state.Stored {
  keeps_members = true
  keeps_jobs = true
  staff_role = Role.staff.rank()  // The lowest rank for an export that takes `Staff`.

  // This runs after every change, whichever mutation, job or sign-up made it. If a rule is broken,
  // nothing is saved. Those with a `proved require` are proved for every mutation too.
  fn rules(before: State, after: State, edit tx: saved_state.Tx) {
    // A new table won't compile until it's listed here. Give it a rule in rules.stet.
    State {
      names,
      lists: _,
      meanings: _,
      languages: _,
      speakers: _,
      shared_words: _,
      notebooks: _,
      sound_matches: _,
    } = after

    only_own_name = names.all_changes(before.names, (member_id, _, _) => member_id == tx.user_id)
    tx.guard_rule(
      "only staff can set someone else's name",
      only_own_name or tx.role >= Role.staff.rank(),
    )

    kept_own_lists = tx.keeps_rule(
      "only its linguist can start or change a list",
      rules.linguist_owns_list(before, after, tx.user_id),
    )
    proved require kept_own_lists

    kept_list_limit = tx.keeps_rule(
      "nobody starts more lists than the limit",
      rules.lists_stay_within_limit(before, after),
    )
    proved require kept_list_limit

    kept_meanings = tx.keeps_rule(
      "only a list's linguist writes its meanings",
      rules.linguist_writes_meanings(before, after, tx.user_id),
    )
    proved require kept_meanings

    kept_matches = tx.keeps_rule(
      "only a list's linguist writes its sound matches",
      rules.linguist_writes_matches(before, after, tx.user_id),
    )
    proved require kept_matches

    kept_languages = tx.keeps_rule(
      "only a list's linguist chooses its languages",
      rules.linguist_chooses_languages(before, after, tx.user_id),
    )
    proved require kept_languages

    kept_speakers = tx.keeps_rule(
      "speakers join by themselves, and only the linguist removes them or lets them back in",
      rules.linguist_removes_speakers(before, after, tx.user_id),
    )
    proved require kept_speakers

    kept_notebooks = tx.keeps_rule(
      "only its speaker can change an unshared word",
      rules.speaker_owns_notebook(before, after, tx.user_id),
    )
    proved require kept_notebooks

    kept_shared_words = tx.keeps_rule(
      "only its speaker can share, change or withdraw a word",
      rules.speaker_owns_shared_words(before, after, tx.user_id),
    )
    proved require kept_shared_words

    kept_sharers = tx.keeps_rule(
      "a word is shared by a current speaker, for a meaning on their list",
      rules.only_current_speakers_share(before, after),
    )
    proved require kept_sharers

    kept_groups = tx.keeps_rule(
      "only the linguist groups a word, or marks it as borrowed",
      rules.linguist_groups_words(before, after, tx.user_id),
    )
    proved require kept_groups

    kept_in_groups = tx.keeps_rule(
      "only the linguist takes a word out of its group or unmarks it, unless it's respelled",
      rules.linguist_ungroups_words(before, after, tx.user_id),
    )
    proved require kept_in_groups

    kept_respelled = tx.keeps_rule(
      "a respelled word is neither grouped nor borrowed",
      rules.respelled_words_are_ungrouped(before, after),
    )
    proved require kept_respelled

    kept_newly_shared = tx.keeps_rule(
      "a word that has just been shared is neither grouped nor borrowed",
      rules.newly_shared_words_are_ungrouped(before, after),
    )
    proved require kept_newly_shared

    kept_places = tx.keeps_rule(
      "no list, meaning, speaker or joined language is deleted, or moved to another list",
      rules.words_keep_their_places(before, after),
    )
    proved require kept_places
  }
}
