// Proves that no query's reply or refusal depends on someone else's unshared words, and nor does
// that of a mutation that opens a notebook. Nothing calls this code. privacy.tests tries the same
// on the whole server.
import calls { Edit, Seen }
import server/backend { Tx, User }
import server/private_rows { Private }
import ./account
import ./boards
import ./forms
import ./invitations
import ./languages
import ./lists
import ./matches
import ./meanings
import ./progress
import ./results
import ./side_list
import ./state { Notebook, SpeakerKey, State }
import ./words { NewWord, OwnWord, WordDetails }

// A user, and a notebook that's about to be started, changed or removed.
pub data Trial { db: State, user: User, key: SpeakerKey, notebook: Private<Notebook>? }

// The answer is the same before and after, unless it's the user's own notebook.
inline fn Trial.has_same_answer<T: Owned, E: Owned>(
  edit self,
  ask: fn(User, State) -> T fails E,
) -> ProofOnly<Bool> {
  if @key.1 == @user.id { return proof_only(true) }
  before = outcome(() => ask(@user, @db))
  if @notebook is some(it) { @db.notebooks.put(@key, it) } else { @db.notebooks.remove(@key) }
  after = outcome(() => ask(@user, @db))
  proof_only(identical(before, after))
}

// Each call is made on its own copy of the State.
inline fn Trial.has_same_reply<T: Owned, E: Owned>(
  edit self,
  call: fn(User, edit State) -> T fails E,
) -> ProofOnly<Bool> {
  @has_same_answer((user, db) => on_copy(copy db, changed => call(user, edit changed)))
}

inline fn on_copy<S, T, E>(take value: S, call: fn(edit S) -> T fails E) -> T fails E {
  call(edit value)
}

type Outcome<T, E> = replied(T) | refused(E)

fn outcome<T, E>(ask: fn() -> T fails E) -> Outcome<T, E> {
  :replied(ask() catch refusal { return :refused(refusal) })
}

// ## Each query that's given the State
// Add a function here for each new one, named by its file and its name.

pub fn account_my_name(edit trial: Trial) -> ProofOnly<Bool> fails nothing {
  claim result

  trial.has_same_answer((user, db) => account.my_name(user, db))
}

pub fn lists_mine(edit trial: Trial) -> ProofOnly<Bool> fails nothing {
  claim result

  trial.has_same_answer((user, db) => lists.mine(user, db))
}

pub fn lists_former_languages(edit trial: Trial) -> ProofOnly<Bool> fails nothing {
  claim result

  trial.has_same_answer((user, db) => lists.former_languages(user, db))
}

pub fn lists_summary(edit trial: Trial, id: Text) -> ProofOnly<Bool> fails nothing {
  claim result

  trial.has_same_answer((user, db) => lists.summary(user, db, id))
}

pub fn invitations_preview(edit trial: Trial, code: Text) -> ProofOnly<Bool> fails nothing {
  claim result

  trial.has_same_answer((_, db) => invitations.preview(db, code))
}

pub fn meanings_all(edit trial: Trial, id: Text) -> ProofOnly<Bool> fails nothing {
  claim result

  trial.has_same_answer((user, db) => meanings.all(user, db, id))
}

pub fn matches_all(edit trial: Trial, id: Text) -> ProofOnly<Bool> fails nothing {
  claim result

  trial.has_same_answer((user, db) => matches.all(user, db, id))
}

pub fn languages_all(edit trial: Trial, id: Text) -> ProofOnly<Bool> fails nothing {
  claim result

  trial.has_same_answer((user, db) => languages.all(user, db, id))
}

pub fn progress_still_to_answer(
  edit trial: Trial,
  language_id: Text,
  speaker_id: Text,
) -> ProofOnly<Bool> fails nothing {
  claim result

  trial.has_same_answer((user, db) => progress.still_to_answer(user, db, language_id, speaker_id))
}

pub fn forms_own_words(edit trial: Trial, id: Text) -> ProofOnly<Bool> fails nothing {
  claim result

  trial.has_same_answer((user, db) => forms.own_words(user, db, id))
}

pub fn forms_blanks_left(edit trial: Trial, id: Text) -> ProofOnly<Bool> fails nothing {
  claim result

  trial.has_same_answer((user, db) => forms.blanks_left(user, db, id))
}

pub fn side_list_all(edit trial: Trial, id: Text) -> ProofOnly<Bool> fails nothing {
  claim result

  trial.has_same_answer((user, db) => side_list.all(user, db, id))
}

pub fn boards_of_meaning(edit trial: Trial, id: Text) -> ProofOnly<Bool> fails nothing {
  claim result

  trial.has_same_answer((user, db) => boards.of_meaning(user, db, id))
}

pub fn results_overview(edit trial: Trial, id: Text) -> ProofOnly<Bool> fails nothing {
  claim result

  trial.has_same_answer((user, db) => results.overview(user, db, id))
}

pub fn results_pair(edit trial: Trial, id: Text, first: Text, second: Text) -> ProofOnly<Bool>
    fails nothing {
  claim result

  trial.has_same_answer((user, db) => results.pair(user, db, id, first, second))
}

pub fn results_widest_gaps(edit trial: Trial, id: Text) -> ProofOnly<Bool> fails nothing {
  claim result

  trial.has_same_answer((user, db) => results.widest_gaps(user, db, id))
}

// ## Each mutation that opens a notebook

pub fn words_add(edit trial: Trial, word: NewWord, tx: Tx) -> ProofOnly<Bool> fails nothing {
  claim result

  trial.has_same_reply(
    (user, db) => on_copy(copy tx, changed => word.save(user, edit db, edit changed))
  )
}

pub fn words_update(
  edit trial: Trial,
  language_id: Text,
  id: Text,
  seen: Seen<Bool>,
  change: Edit<WordDetails>,
) -> ProofOnly<Bool> fails nothing {
  claim result

  trial.has_same_reply((user, db) => words.update(user, edit db, language_id, id, seen, change))
}

pub fn words_share(edit trial: Trial, language_id: Text, seen: Seen<OwnWord>) -> ProofOnly<Bool>
    fails nothing {
  claim result

  trial.has_same_reply((user, db) => words.share(user, edit db, language_id, seen))
}

pub fn words_withdraw(edit trial: Trial, language_id: Text, id: Text) -> ProofOnly<Bool>
    fails nothing {
  claim result

  trial.has_same_reply((user, db) => words.withdraw(user, edit db, language_id, id))
}

pub fn words_withdraw_all(edit trial: Trial, language_id: Text) -> ProofOnly<Bool> fails nothing {
  claim result

  trial.has_same_reply((user, db) => words.withdraw_all(user, edit db, language_id))
}

pub fn words_delete(edit trial: Trial, language_id: Text, seen: Seen<OwnWord>) -> ProofOnly<Bool>
    fails nothing {
  claim result

  trial.has_same_reply((user, db) => words.delete(user, edit db, language_id, seen))
}
