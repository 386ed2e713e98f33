// Word lists. Whoever starts one is its linguist.
import calls { Edit }
import server/backend { Tx, User }
import ./access { Member }
import ./account
import ./state { Introduction, Language, Speaker, State, Title, WordList }
import ./terms

pub data ListDetails { title: Title, introduction: Introduction = "" }

pub data OwnLanguage { key id: Text, name: Text }

// A list, and the user's part in it.
pub data ListSummary {
  key id: Text,
  details: ListDetails,
  linguist: Text,
  is_linguist: Bool,
  is_put_away: Bool,
  own_languages: List<OwnLanguage>,
}

fn ListDetails.new(list: WordList) -> ListDetails {
  ListDetails { title: list.title, introduction: list.introduction }
}

// The languages that someone is a current speaker of, by their list's id.
type Spoken = Map<Text, List<OwnLanguage>>

fn spoken_among(joined: [(Text, Language, Speaker)]) -> Spoken {
  var spoken = Spoken()
  for (id, language, speaker) in joined {
    if speaker.is_removed { continue }
    spoken.get_or_insert(speaker.list_id, []).push(OwnLanguage { id, name: language.name })
  }

  spoken
}

fn ListSummary.new(db: State, member: Member, spoken: Spoken) -> ListSummary {
  ListSummary {
    id: member.list_id,
    details: ListDetails(member.list),
    linguist: account.name_of(db, member.list.linguist_id),
    is_linguist: member.is_linguist,
    is_put_away: member.is_linguist and member.list.is_put_away,
    own_languages: spoken.get(member.list_id) else [],
  }
}

// The newest list comes first.
export query mine(user: User, db: State) -> List<ListSummary> {
  claim if succeeds {
    every list in result { terms.takes_part(db, list.id, user.id) }
  }

  // That reads every list's languages, so calling it for each list would take too long.
  claim access.own_languages.calls.size <= 1

  spoken = spoken_among(access.own_languages(db, user))
  access.memberships(db, user).map(member => ListSummary(db, member, spoken))
}

// The languages that the user has been removed from, in which they may still have words.
export query former_languages(user: User, db: State) -> List<OwnLanguage> {
  access.own_languages(db, user).filter_map(((id, language, speaker)) => {
    if speaker.is_removed { some(OwnLanguage { id, name: language.name }) } else { none }
  })
}

export query summary(user: User, db: State, list_id: Text) -> ListSummary {
  claim if succeeds { terms.takes_part(db, list_id, user.id) }

  ListSummary(db, access.member(db, user, list_id), spoken_among(access.own_languages(db, user)))
}

export mutation start(user: User, edit db: State, edit tx: Tx, details: ListDetails) -> Text {
  access.check_may_start_list(db, user)
  id = tx.new_id()
  ListDetails { title, introduction } = details
  db.lists.insert(id, WordList { linguist_id: user.id, title, introduction })
  id
}

export mutation update(
  user: User,
  edit db: State,
  id: Text,
  change: Edit<ListDetails>,
) -> ListDetails {
  saved = copy access.linguist(db, user, id).list
  details = change.over(ListDetails(saved))
  db.lists.put(id, WordList { ..saved, title: details.title, introduction: details.introduction })
  details
}

// A list is never deleted, since the words on it belong to its speakers.
export mutation put_away(user: User, edit db: State, id: Text, is_put_away: Bool) {
  saved = copy access.linguist(db, user, id).list
  db.lists.put(id, WordList { ..saved, is_put_away })
}
