// Word lists. Whoever starts one is its linguist.
import server/backend { Tx, User }
import ./access
import ./state { Introduction, State, Title, WordList }

pub data ListDetails { title: Title, introduction: Introduction = "" }

pub data ListCard { key id: Text, details: ListDetails }

fn ListDetails.new(list: WordList) -> ListDetails {
  ListDetails { title: list.title, introduction: list.introduction }
}

// The newest list comes first.
export query mine(user: User, db: State) -> List<ListCard> {
  access.own_lists(db, user)
    .map((id, list) => ListCard { id, details: ListDetails(list) })
    .reversed()
}

export mutation start(user: User, edit db: State, edit tx: Tx, details: ListDetails) -> Text {
  id = tx.new_id()
  ListDetails { title, introduction } = details
  db.lists.insert(id, WordList { linguist_id: user.id, title, introduction })
  id
}
