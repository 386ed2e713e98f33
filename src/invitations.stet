// Becoming a speaker, by the link that a linguist has sent.
import calls
import server/backend { User }
import ./access
import ./account
import ./state { Speaker, SpeakerKey, State }

pub data Invitation { title: Text, introduction: Text, linguist: Text, language: Text }
pub data Joined { list_id: Text, language_id: Text }

// Someone can read what they're asked to join before they make an account.
export query preview(db: State, code: Text) -> Invitation by anyone {
  (_, language, list) = access.invitation(db, code)
  Invitation {
    title: list.title,
    introduction: list.introduction,
    linguist: account.name_of(db, list.linguist_id),
    language: language.name,
  }
}

export mutation accept(user: User, edit db: State, code: Text) -> Joined {
  // A code lets in only its holder, to only its language, and never undoes a removal.
  claim every key: SpeakerKey {
    if db.speakers.row(key) != (old db).speakers.row(key) {
      key.1 == user.id
        and db.languages.row(key.0)?.invitation == code
        and not (old db).speakers.has(key)
    }
  }

  (language_id, language, _) = access.invitation(db, code)
  match db.speakers.get((language_id, user.id)) {
    none => db.speakers.insert((language_id, user.id), Speaker { list_id: language.list_id })
    some(speaker) => if speaker.is_removed {
      fail calls.forbidden(
        "You were removed from this language. Ask the linguist to let you back in."
      )
    }
  }

  Joined { list_id: language.list_id, language_id }
}
