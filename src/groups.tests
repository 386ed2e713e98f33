// What a step does, and who may take one. late_steps.tests has those that find their board changed.
import server/scenarios
import ./account { joined }
import ./example
import ./main { play }
import ./meanings
import ./results
import ./scenes { load_example, moving, two_waters }
import ./boards

with scenarios

test "a word keeps its group through a new note, but not a new spelling or a withdrawal" {
  play(() => {
    (survey, ana, hemi) = two_waters()
    survey.group("water", ["vai", "wai"])
    ana.respell("vai", "vai", note: "Fresh water")
    expect survey.board("water").all(word => word.judged.group == 1)
    ana.respell("vai", "tahi")
    hemi.withdraw("wai")
    hemi.share("wai")
    expect survey.board("water").map(word => word.judged.group) == [none, none]
  })
}

test "a speaker can't group words, and nobody can group them across meanings" {
  play(() => {
    (survey, ana, _) = two_waters()
    ana.give("fire", "afi")
    survey.group("fire", ["afi"])
    (vai, afi) = (copy survey.seen("water", ["vai"])[0], copy survey.seen("fire", ["afi"])[0])
    for step in [
      moving([vai], :beside(afi)),
      moving([vai, afi], :new_group),
      moving([vai], :new_group) + moving([afi], :ungrouped),
    ] {
      call = Server.groups.place(step, survey.sight("water"))
      expect ana.client.send(call) fails e and e.message.starts_with("That word isn't yours")
      expect survey.lena.send(call) fails e and e.message.starts_with("Only words for the same")
    }

    expect survey.board("water").all(word => word.judged.group is none)
  })
}

// The access test can't make up a judgment for each kind of move, so this tries them.
test "another list's linguist can't move a word here, or put one of hers beside it" {
  play(() => {
    (survey, _, _) = two_waters()
    survey.group("water", ["vai"])
    (vai, mal) = (copy survey.seen("water", ["vai"])[0], joined("mal"))
    meaning = copy mal.send(Server.meanings.all(mal.send(Server.example.load())))[0]
    hers = copy mal.send(Server.boards.of_meaning(meaning.id)).words[0].judged
    for step in [
      moving([vai], :ungrouped), moving([vai], :new_group), moving([vai], :beside(hers)),
      moving([hers], :beside(vai)), moving([hers, vai], :new_group), moving([vai], :borrowed),
    ] {
      call = Server.groups.place(step, survey.sight("water"))
      expect mal.send(call) fails e and e.message.starts_with("That word isn't yours")
    }
  })
}

test "a removed speaker's word comes back to its group, unless its meaning has been regrouped" {
  play(() => {
    (survey, ana, _) = two_waters()
    ana.give("fire", "afi")
    survey.group("water", ["vai"])
    survey.group("fire", ["afi"])
    survey.set_removed("ana", "Tongan", true)
    expect survey.board("water").size == 1
    survey.group("water", ["wai"])
    survey.set_removed("ana", "Tongan", false)
    expect survey.board("water").map(word => word.judged.group) == [2, none]
    expect survey.board("fire").map(word => word.judged.group) == [1]
  })
}

test "a returning speaker's word gets no verdict that the linguist didn't give" {
  play(() => {
    (survey, _, _) = two_waters()
    survey.group("water", ["vai", "wai"])
    survey.set_removed("ana", "Tongan", true)
    survey.invite("sina", "Samoan").give("water", "suāvai")
    survey.group("water", ["suāvai", "wai"])
    survey.set_removed("ana", "Tongan", false)

    // She never parted "vai" from "wai", or saw it beside "suāvai". Tongan's pairs come first.
    pairs = survey.lena.send(Server.results.overview(survey.id)).pairs
    expect pairs.map(it => "{it.score.related} of {it.score.compared}")
      == ["0 of 0", "0 of 0", "1 of 1"]
  })
}

test "a whole group is merged into another in one step" {
  play(() => {
    survey = load_example()
    expect survey.score("Fijian", "Hawaiian") == "3 of 8"
    survey.move("head", ["upoʻo", "upoko", "poʻo"], :beside(survey.seen("head", ["ulu"])[0]))
    expect survey.groups("head").size == 1
    expect survey.score("Fijian", "Hawaiian") == "4 of 8"
    expect survey.score("Tahitian", "Māori") == "6 of 8"
  })
}

test "each new group in a step is separate, and a word can't go to two places" {
  play(() => {
    survey = load_example()
    apart = moving(survey.seen("house", ["fale"]), :new_group)
      + moving(survey.seen("house", ["vale"]), :ungrouped)
      + moving(survey.seen("house", ["hale", "whare"]), :new_group)
    twice = apart + moving(survey.seen("house", ["hale"]), :ungrouped)
    expect survey.place("house", twice) fails e and e.message == "A word can only go to one place."
    expect survey.groups("house") == []
    survey.place("house", apart)
    expect survey.groups("house") == ["fale fale", "hale whare"]
  })
}
