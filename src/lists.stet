// Word lists. Whoever starts one is its linguist.
import calls { Edit }
import server/backend { Tx, User }
import ./access
import ./account
import ./state { Introduction, State, Title, WordList }

pub data ListDetails { title: Title, introduction: Introduction = "" }

pub data ListCard { key id: Text, details: ListDetails }

fn ListDetails.new(list: WordList) -> ListDetails {
  ListDetails { title: list.title, introduction: list.introduction }
}

// The newest list comes first.
export query mine(user: User, db: State) -> List<ListCard> {
  access.memberships(db, user)
    .map(member => ListCard { id: member.list_id, details: ListDetails(member.list) })
}

export mutation start(user: User, edit db: State, edit tx: Tx, details: ListDetails) -> Text {
  id = tx.new_id()
  ListDetails { title, introduction } = details
  db.lists.insert(id, WordList { linguist_id: user.id, title, introduction })
  id
}

// What every screen of a list shows about it.
pub data ListSummary { details: ListDetails, linguist: Text, is_linguist: Bool }

export query summary(user: User, db: State, list_id: Text) -> ListSummary {
  member = access.member(db, user, list_id)
  ListSummary {
    details: ListDetails(member.list),
    linguist: account.name_of(db, member.list.linguist_id),
    is_linguist: member.is_linguist,
  }
}

export mutation update(
  user: User,
  edit db: State,
  id: Text,
  change: Edit<ListDetails>,
) -> ListDetails {
  saved = copy access.linguist(db, user, id).list
  details = change.over(ListDetails(saved))
  db.lists.put(id, WordList { ..saved, title: details.title, introduction: details.introduction })
  details
}
