// Who may see and do what. Queries and mutations get their rows from these functions, and don't
// test the user themselves.
import calls
import server/backend { User }
import ./state { Meaning, State, WordList }

// ## Lists

// Someone who takes part in a list, and so may read it. Only this module can make one.
pub check Member {
  pub readonly list_id: Text,
  pub readonly list: WordList,
  pub readonly is_linguist: Bool,
}

// A stranger can't tell a list that isn't theirs from one that doesn't exist.
fn no_such_thing() -> calls.CallError {
  calls.not_found("That isn't part of any word list that you're on.")
}

pub fn member(db: State, user: User, list_id: Str) -> Member {
  list = db.lists.get(list_id) else fail no_such_thing()
  is_linguist = list.linguist_id == user.id
  if not is_linguist { fail no_such_thing() }
  Member { list_id, list, is_linguist }
}

pub fn linguist(db: State, user: User, list_id: Str) -> Member {
  claim succeeds == (db.lists.get(list_id)?.linguist_id == user.id)

  found = member(db, user, list_id)
  if not found.is_linguist {
    fail calls.forbidden("Only this list's linguist can do that.")
  }

  found
}

// The lists that the user is the linguist of, by id.
pub fn own_lists(db: State, user: User) -> Map<Text, WordList> {
  db.lists.all_with_key(it => it.linguist, user.id).to_map()
}

// ## Meanings

// By id, in the order that they were added, including those that are set aside.
pub fn Member.meanings(self, db: State) -> Map<Text, Meaning> {
  db.meanings.all_with_key(it => it.list, @list_id).to_map()
}

pub fn meaning_to_change(db: State, user: User, id: Str) -> Meaning {
  meaning = db.meanings.get(id) else fail no_such_thing()
  _ = linguist(db, user, meaning.list_id)
  meaning
}
