// These call the server directly, as anyone could. forms.tests uses the page.
import server/scenarios { kill, start }
import ./account { joined, signed_in }
import ./invitations
import ./lists { ListDetails }
import ./main { play }
import ./meanings
import ./scenes { Islander, start_survey }

with scenarios

test "a speaker shares a word, withdraws it and deletes it" {
  play(() => {
    ana = start_survey().invite("ana", "Tongan")
    ana.give("water", "vai", is_shared: false)
    ana.share("vai")
    expect ana.words().map(it => it.is_shared) == [true]
    ana.withdraw("vai")
    kill()
    start([])
    expect ana.words().map(it => it.is_shared) == [false]
    ana.delete("vai")
    expect ana.words().is_empty()
  })
}

test "nobody else can touch a word, not even the linguist or an admin" {
  play(() => {
    survey = start_survey()
    ana = survey.invite("ana", "Tongan")
    ana.give("water", "vai", is_shared: each(true, false))
    (tongan, word) = (ana.language_id, ana.word("vai"))
    change = Edit.of(word.details, WordDetails { spelling: "wai" })
    for other in [
      survey.lena,
      survey.invite("bo", "Tongan").client,
      joined("mal"),
      signed_in("admin"),
    ] {
      expect other.send(Server.words.share(tongan, Seen.of(word))) fails e and e.kind is :not_found
      expect other.send(Server.words.withdraw(tongan, word.id)) fails e and e.kind is :not_found
      expect other.send(Server.words.delete(tongan, Seen.of(word))) fails e and e.kind is :not_found
      expect other.send(
        Server.words.update(tongan, word.id, Seen.of(word.is_shared), change)
      ) fails e and e.kind is :not_found
      _ = other.post_call(Server.words.withdraw_all(tongan))
    }

    expect ana.words() == [word]
  })
}

test "a word that has changed on another device isn't shared or deleted unread" {
  play(() => {
    ana = start_survey().invite("ana", "Tongan")
    ana.give("water", "vai", is_shared: false)
    seen = Seen.of(ana.word("vai"))
    ana.respell("vai", "vai", note: "Only for the family")
    expect ana.client.send(Server.words.share(ana.language_id, seen)) fails e
      and e.code == "changed_elsewhere"
    expect ana.client.send(Server.words.delete(ana.language_id, seen)) fails e
      and e.code == "changed_elsewhere"
  })
}

test "a note that was typed for a private word isn't saved once the word is shared" {
  play(() => {
    ana = start_survey().invite("ana", "Tongan")
    ana.give("water", "vai", is_shared: false)
    word = ana.word("vai")
    ana.share("vai")
    change = Edit.of(word.details, WordDetails { spelling: "vai", note: "Only for the family" })
    expect ana.client.send(
      Server.words.update(ana.language_id, word.id, Seen.of(false), change)
    ) fails e and e.message.starts_with("This word has just been shared")
  })
}

test "a removed speaker can withdraw their words, but can't share or add any" {
  play(() => {
    survey = start_survey()
    ana = survey.invite("ana", "Tongan")
    ana.give("water", "vai")
    survey.set_removed("ana", "Tongan", true)
    ana.withdraw("vai")
    expect not ana.word("vai").is_shared
    expect ana.share("vai") fails e and e.kind is :forbidden
    expect ana.give("hand", "nima") fails e and e.kind is :forbidden
  })
}

test "a removed speaker can't put new text among the shared words by editing one" {
  play(() => {
    survey = start_survey()
    ana = survey.invite("ana", "Tongan")
    ana.give("water", "vai")
    survey.group("water", ["vai"])
    survey.set_removed("ana", "Tongan", true)
    expect ana.respell("vai", each("vai", "tahi"), note: "An insult") fails e
      and e.kind is :forbidden

    ana.withdraw("vai")
    ana.respell("vai", "tahi")
  })
}

test "a word is refused for another language, another list or a meaning that's set aside" {
  play(() => {
    survey = start_survey()
    (lena, ana) = (survey.lena, survey.invite("ana", "Tongan"))
    other_list = lena.send(Server.lists.start(ListDetails { title: "Other" }))
    _ = lena.send(Server.meanings.add(other_list, "sun"))
    for question in [
      Question { ..ana.question("water"), language_id: survey.add_language("Samoan").id },
      Question {
        ..ana.question("water"),
        meaning_id: lena.send(Server.meanings.all(other_list))[0].id,
      },
    ] {
      expect ana.client.send(
        Server.words.add(question, WordDetails { spelling: "vai" }, true)
      ) fails e and e.kind is :not_found
    }

    survey.set_aside("fire", true)
    expect ana.give("fire", "afi") fails e
      and e.message == "The linguist has set that meaning aside."
  })
}

test "a speaker gives up to eight different words for a meaning, however a macron is typed" {
  play(() => {
    ana = start_survey().invite("ana", "Tongan")
    ana.give("fire", "lā", is_shared: false)
    expect ana.give("fire", " la\u{304} ") fails e and e.message.starts_with("You've already given")
    for number in 2..=8 { ana.give("fire", "word {number}") }
    expect ana.give("fire", "afi") fails e and e.message.starts_with("You can give up to 8")
    ana.respell("word 8", "afi")
    ana.give("hand", "lā")
  })
}

test "a word isn't a repeat of a fellow speaker's, or of one's own in another language" {
  play(() => {
    survey = start_survey()
    (ana, samoan) = (survey.invite("ana", "Tongan"), survey.add_language("Samoan"))
    _ = ana.client.send(Server.invitations.accept(samoan.invitation))
    ana.give("water", "vai")
    for speaker in [survey.invite("bo", "Tongan"), Islander { ..ana, language_id: samoan.id }] {
      speaker.give("water", "vai")
      expect speaker.give("water", "vai") fails e and e.message.starts_with("You've already given")
    }
  })
}

test "a withdrawn word is neither lost nor doubled if the server crashes or its disk fails" {
  play(() => {
    ana = start_survey().invite("ana", "Tongan")
    ana.give("water", "vai")
    withdrawal = Server.words.withdraw(ana.language_id, ana.word("vai").id)
    is_confirmed = simulate(() => not (ana.client.send(withdrawal) fails _))
    expect ana.words().size == 1
    if is_confirmed { expect not ana.word("vai").is_shared }
  })
}
