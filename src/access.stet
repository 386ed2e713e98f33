// Who may see and do what. Queries and mutations get their rows from these functions, and don't
// test the user themselves.
import server/backend { User }
import ./state { State, WordList }

// The lists that the user is the linguist of, by id.
pub fn own_lists(db: State, user: User) -> Map<Text, WordList> {
  db.lists.all_with_key(it => it.linguist, user.id).to_map()
}
