// Proves that no query's reply or refusal depends on someone else's unshared words. Nothing calls
// this code. privacy.tests tries the same on the whole server, with its mutations.
import server/backend { User }
import server/private_rows { Private }
import ./account
import ./forms
import ./groups
import ./invitations
import ./languages
import ./lists
import ./meanings
import ./results
import ./state { Notebook, SpeakerKey, State }

// A user, and a notebook that's about to be started, changed or removed.
pub data Trial { db: State, user: User, key: SpeakerKey, notebook: Private<Notebook>? }

// The answer is the same before and after, unless it's the user's own notebook.
inline fn Trial.has_same_answer<T: Owned, E: Owned>(
  edit self,
  ask: fn(User, State) -> T fails E,
) -> ProofOnly<Bool> {
  if @key.1 == @user.id { return proof_only(true) }
  before = outcome(() => ask(@user, @db))
  if @notebook is some(it) { @db.notebooks.put(@key, it) } else { @db.notebooks.remove(@key) }
  after = outcome(() => ask(@user, @db))
  proof_only(identical(before, after))
}

type Outcome<T, E> = replied(T) | refused(E)

fn outcome<T, E>(ask: fn() -> T fails E) -> Outcome<T, E> {
  :replied(ask() catch refusal { return :refused(refusal) })
}

// ## Each query that's given the State
// Add a function here for each new one.

pub fn account_my_name(edit trial: Trial) -> ProofOnly<Bool> fails nothing {
  claim result

  trial.has_same_answer((user, db) => account.my_name(user, db))
}

pub fn lists_mine(edit trial: Trial) -> ProofOnly<Bool> fails nothing {
  claim result

  trial.has_same_answer((user, db) => lists.mine(user, db))
}

pub fn lists_former_languages(edit trial: Trial) -> ProofOnly<Bool> fails nothing {
  claim result

  trial.has_same_answer((user, db) => lists.former_languages(user, db))
}

pub fn lists_summary(edit trial: Trial, id: Text) -> ProofOnly<Bool> fails nothing {
  claim result

  trial.has_same_answer((user, db) => lists.summary(user, db, id))
}

pub fn invitations_preview(edit trial: Trial, code: Text) -> ProofOnly<Bool> fails nothing {
  claim result

  trial.has_same_answer((_, db) => invitations.preview(db, code))
}

pub fn meanings_all(edit trial: Trial, id: Text) -> ProofOnly<Bool> fails nothing {
  claim result

  trial.has_same_answer((user, db) => meanings.all(user, db, id))
}

pub fn languages_all(edit trial: Trial, id: Text) -> ProofOnly<Bool> fails nothing {
  claim result

  trial.has_same_answer((user, db) => languages.all(user, db, id))
}

pub fn forms_own_words(edit trial: Trial, id: Text) -> ProofOnly<Bool> fails nothing {
  claim result

  trial.has_same_answer((user, db) => forms.own_words(user, db, id))
}

pub fn forms_blanks_left(edit trial: Trial, id: Text) -> ProofOnly<Bool> fails nothing {
  claim result

  trial.has_same_answer((user, db) => forms.blanks_left(user, db, id))
}

pub fn groups_progress(edit trial: Trial, id: Text) -> ProofOnly<Bool> fails nothing {
  claim result

  trial.has_same_answer((user, db) => groups.progress(user, db, id))
}

pub fn groups_board(edit trial: Trial, id: Text) -> ProofOnly<Bool> fails nothing {
  claim result

  trial.has_same_answer((user, db) => groups.board(user, db, id))
}

pub fn results_overview(edit trial: Trial, id: Text) -> ProofOnly<Bool> fails nothing {
  claim result

  trial.has_same_answer((user, db) => results.overview(user, db, id))
}

pub fn results_pair(edit trial: Trial, id: Text, first: Text, second: Text) -> ProofOnly<Bool>
    fails nothing {
  claim result

  trial.has_same_answer((user, db) => results.pair(user, db, id, first, second))
}

pub fn results_widest_gaps(edit trial: Trial, id: Text) -> ProofOnly<Bool> fails nothing {
  claim result

  trial.has_same_answer((user, db) => results.widest_gaps(user, db, id))
}
