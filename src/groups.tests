import calls { Seen }
import tasks
import test_tabs { BrowserTab, css }
import server/scenarios { becomes_true, wait }
import ./account { joined }
import ./example
import ./main { play }
import ./meanings
import ./results
import ./scenes { Islander, Survey, load_example, move_chosen, moving, start_survey, tray }
import ./words

with scenarios

// Ana has shared "vai" for water, and Hemi "wai".
fn two_waters() -> (Survey, Islander, Islander) {
  survey = start_survey()
  (ana, hemi) = (survey.invite("ana", "Tongan"), survey.invite("hemi", "Māori"))
  ana.give("water", "vai")
  hemi.give("water", "wai")
  (survey, ana, hemi)
}

test "the linguist groups one meaning's words, and goes on to the next" with test_tabs {
  play(() => {
    (survey, ana, hemi) = two_waters()
    hemi.give("water", "honu")
    ana.give("hand", "nima", is_shared: false)
    ana.give("fire", "afi")
    tab = survey.open("groups")
    expect tab.is_visible("4 words to group")
    tab.click("Begin with “water”")
    tab.click("Choose all in Not grouped")
    move_chosen(tab, "New group")
    tab.click("Move Māori honu")
    tab.click("To New group")
    expect tray(tab, "Group 1") == ["wai", "vai"] and tray(tab, "Group 2") == ["honu"]

    tab.click("Move Tongan vai")
    tab.click("To Not grouped")
    tab.click("Move Māori wai")
    tab.click("To Group 2")
    expect tray(tab, "Not grouped") == ["vai"] and tray(tab, "Group 2") == ["honu", "wai"]
    tab.click("Next: fire")
    expect tab.is_visible("Tongan · ana")
  })
}

test "a word can be dragged into a group, by a mouse or a finger" with test_tabs {
  play(() => {
    (survey, _, _) = two_waters()
    survey.group("water", ["wai"])
    tab = survey.open_board("water")
    (vai, wai) = (css(".word", text: "vai"), css(".word", text: "wai"))
    if each(true, false) {
      tab.drag(vai, wai)
    } else {
      tab.finger_down(vai, 5.0, 5.0)
      wait(1s)
      for x in [4.0, 5.0] { tab.finger_move(wai, x, 5.0) }
      tab.finger_up()
    }

    expect becomes_true(2s, () => survey.board("water").all(word => word.group == 1))
    expect tab.count(css(":checked")) == 0
  })
}

test "a word keeps its group through a new note, but not a new spelling or a withdrawal" {
  play(() => {
    (survey, ana, hemi) = two_waters()
    survey.group("water", ["vai", "wai"])
    ana.respell("vai", "vai", note: "Fresh water")
    expect survey.board("water").all(word => word.group == 1)
    ana.respell("vai", "tahi")
    hemi.withdraw("wai")
    hemi.share("wai")
    expect survey.board("water").map(word => word.group) == [none, none]
  })
}

test "a judgment is refused if either word has changed since the linguist saw it" {
  play(() => {
    (survey, ana, hemi) = two_waters()
    survey.group("water", ["wai"])
    step = moving(survey.seen("water", ["vai"]), :beside(survey.seen("water", ["wai"])[0]))
    if each(true, false) { ana.respell("vai", "tahi") } else { hemi.respell("wai", "tai") }
    expect survey.place("water", step) fails e and e.message.contains("just respelled")
  })
}

test "on a slow line, a word doesn't follow another that has just left its group" with test_tabs {
  play(() => {
    (survey, ana, _) = two_waters()
    ana.give("water", "suāvai")
    survey.group("water", ["vai", "wai"])
    tab = survey.open_board("water")
    tab.set_network(:late_request(3s))
    tab.click("Move Māori wai")
    tab.click("To New group")
    tab.click("Move Tongan suāvai")
    tab.click("To Group 1")
    wait(20s)
    expect tray(tab, "Group 2") == ["wai"] and tray(tab, "Not grouped") == ["suāvai"]
    expect tab.has_text(css("body"), "One of those words has just been moved.")
  })
}

test "on a slow line, grouping the rest doesn't take back a word that was just placed"
    with test_tabs {
  play(() => {
    (survey, ana, _) = two_waters()
    ana.give("water", "suāvai")
    survey.group("water", ["wai"])
    tab = survey.open_board("water")
    tab.set_network(:late_request(3s))
    tab.click("Move Tongan vai")
    tab.click("To Group 1")
    tab.click("Choose all in Not grouped")
    move_chosen(tab, "New group")
    wait(20s)
    expect tray(tab, "Group 1") == ["wai", "vai"]
  })
}

test "a speaker can't group words, and nobody can group them across meanings" {
  play(() => {
    (survey, ana, _) = two_waters()
    ana.give("fire", "afi")
    survey.group("fire", ["afi"])
    (vai, afi) = (copy survey.seen("water", ["vai"])[0], copy survey.seen("fire", ["afi"])[0])
    for step in [
      moving([vai], :beside(afi)),
      moving([vai, afi], :new_group),
      moving([vai], :new_group) + moving([afi], :ungrouped),
    ] {
      call = Server.groups.place(step, survey.sight("water"))
      expect ana.client.send(call) fails e and e.message.starts_with("That word isn't yours")
      expect survey.lena.send(call) fails e and e.message.starts_with("Only words for the same")
    }

    expect survey.board("water").all(word => word.group is none)
  })
}

// The access test can't make up a judgment for each kind of move, so this tries them.
test "another list's linguist can't move a word here, or put one of hers beside it" {
  play(() => {
    (survey, _, _) = two_waters()
    survey.group("water", ["vai"])
    (vai, mal) = (copy survey.seen("water", ["vai"])[0], joined("mal"))
    meaning = copy mal.send(Server.meanings.all(mal.send(Server.example.load())))[0]
    own = copy mal.send(Server.groups.board(meaning.id)).words[0]
    hers = Judged { id: own.id, spelling: own.spelling, group: own.group, is_borrowed: false }
    for step in [
      moving([vai], :ungrouped), moving([vai], :new_group), moving([vai], :beside(hers)),
      moving([hers], :beside(vai)), moving([hers, vai], :new_group), moving([vai], :borrowed),
    ] {
      call = Server.groups.place(step, survey.sight("water"))
      expect mal.send(call) fails e and e.message.starts_with("That word isn't yours")
    }
  })
}

test "a removed speaker's word comes back to its group, unless its meaning has been regrouped" {
  play(() => {
    (survey, ana, _) = two_waters()
    ana.give("fire", "afi")
    survey.group("water", ["vai"])
    survey.group("fire", ["afi"])
    survey.set_removed("ana", "Tongan", true)
    expect survey.board("water").size == 1
    survey.group("water", ["wai"])
    survey.set_removed("ana", "Tongan", false)
    expect survey.board("water").map(word => word.group) == [2, none]
    expect survey.board("fire").map(word => word.group) == [1]
  })
}

test "a returning speaker's word gets no verdict that the linguist didn't give" {
  play(() => {
    (survey, _, _) = two_waters()
    survey.group("water", ["vai", "wai"])
    survey.set_removed("ana", "Tongan", true)
    survey.invite("sina", "Samoan").give("water", "suāvai")
    survey.group("water", ["suāvai", "wai"])
    survey.set_removed("ana", "Tongan", false)

    // She never parted "vai" from "wai", or saw it beside "suāvai". Tongan's pairs come first.
    pairs = survey.lena.send(Server.results.overview(survey.id)).pairs
    expect pairs.map(it => "{it.score.related} of {it.score.compared}")
      == ["0 of 0", "0 of 0", "1 of 1"]
  })
}

test "a word that's withdrawn while it's being grouped stays withdrawn" {
  play(() => {
    (survey, ana, _) = two_waters()
    step = moving(survey.seen("water", ["vai"]) + survey.seen("water", ["wai"]), :new_group)
    racers = [
      (copy survey.lena, Server.groups.place(step, survey.sight("water"))),
      (copy ana.client, Server.words.withdraw(ana.language_id, ana.word("vai").id)),
    ]
    _ = simulate(only: [], () => tasks.map_index(2, i => racers[i].0.post_call(racers[i].1)))
    expect survey.board("water").map(word => word.spelling) == ["wai"]
    expect ana.words().map(word => word.is_shared) == [false]
  })
}

test "a whole group is merged into another in one step" {
  play(() => {
    survey = load_example()
    expect survey.score("Fijian", "Hawaiian") == "3 of 8"
    survey.move("head", ["upoʻo", "upoko", "poʻo"], :beside(survey.seen("head", ["ulu"])[0]))
    expect survey.groups("head").size == 1
    expect survey.score("Fijian", "Hawaiian") == "4 of 8"
    expect survey.score("Tahitian", "Māori") == "6 of 8"
  })
}

type WordChange = withdrawn | respelled | hidden | moved | borrowed

test "a step is refused whole if one of its words has changed since she saw it" {
  play(() => {
    survey = load_example()
    ulu = copy survey.seen("head", ["ulu"])[0]
    step = moving(survey.seen("head", ["upoʻo", "upoko", "poʻo"]).reversed(), :beside(ulu))
    match each(WordChange.all) {
      :withdrawn => survey.lena_in("Hawaiian").withdraw("poʻo")
      :respelled => survey.lena_in("Hawaiian").respell("poʻo", "poo")
      :hidden => survey.set_removed("lena", "Hawaiian", true)
      :moved => survey.group("head", ["poʻo"])
      :borrowed => survey.move("head", ["poʻo"], :borrowed)
    }

    before = survey.board("head")
    expect survey.place("head", step) fails e and e.message.contains("just")
    expect survey.board("head") == before and survey.score("Fijian", "Māori") == "4 of 9"
  })
}

test "each new group in a step is separate, and a word can't go to two places" {
  play(() => {
    survey = load_example()
    apart = moving(survey.seen("house", ["fale"]), :new_group)
      + moving(survey.seen("house", ["vale"]), :ungrouped)
      + moving(survey.seen("house", ["hale", "whare"]), :new_group)
    twice = apart + moving(survey.seen("house", ["hale"]), :ungrouped)
    expect survey.place("house", twice) fails e and e.message == "A word can only go to one place."
    expect survey.groups("house") == []
    survey.place("house", apart)
    expect survey.groups("house") == ["fale fale", "hale whare"]
  })
}

test "of two screens that move some of the same words at once, just one does" {
  play(() => {
    survey = load_example()
    steps = [
      moving(survey.seen("house", ["vale", "hale"]), :new_group),
      moving(survey.seen("house", ["hale", "whare"]), :new_group),
    ]
    sight = survey.sight("house")
    replies = simulate(only: [], () => {
      tasks.map_index(2, i => survey.lena.post_call(Server.groups.place(steps[i], sight)))
    })

    expect replies.count(reply => reply.status() == 200) == 1
    expect survey.groups("house")
      == [if replies[0].status() == 200 { "vale hale" } else { "hale whare" }]
  })
}

test "on a phone, the linguist ticks two words and moves them to a group" with test_tabs {
  play(() => {
    survey = load_example()
    pairs = [("Samoan", "Māori"), ("Māori", "Hawaiian"), ("Fijian", "Māori")]
    expect pairs.map(((a, b)) => survey.score(a, b)) == ["8 of 10", "8 of 9", "4 of 9"]
    tab = survey.open_board("star")
    tab.resize(390, 800)
    for name in ["Hawaiian hōkū", "Fijian kalokalo", "Māori whetū", "Fijian kalokalo"] {
      tab.tap("Choose {name}")
    }

    expect tab.is_visible("2 words chosen") and not tab.overflows_horizontally(css("html"))
    tab.tap("Move to…")
    tab.tap("To Group 2")
    expect tray(tab, "Group 2") == ["hōkū", "whetū", "fetū", "fetuʻu"]
    expect tab.count(css(":checked")) == 0
    expect pairs.map(((a, b)) => survey.score(a, b)) == ["9 of 11", "9 of 10", "4 of 10"]
    expect survey.open("groups").is_visible("6 words to group")
  })
}

test "a whole tray is moved with just a keyboard" with test_tabs {
  play(() => {
    tab = load_example().open_board("head")
    tab.press_in("Choose all in Group 2", "space")
    expect tab.is_visible("3 words chosen")
    for key in ["enter", "down", "enter"] { tab.press(key) }
    expect tray(tab, "Group 1").size == 6 and not tab.is_visible("Group 2")
    expect tab.is_focused(css("#chosen"))

    tab.press_in("Choose Māori upoko", "space")
    expect tab.is_visible("1 word chosen")
    tab.press_in("Clear", "enter")
    expect tab.count(css(":checked")) == 0
  })
}

test "ticked words don't move if one has changed since it was ticked" with test_tabs {
  play(() => {
    survey = load_example()
    tab = survey.open_board("head")
    tab.click("Choose all in Group 2")
    hawaiian = survey.lena_in("Hawaiian")
    if each(true, false) { hawaiian.withdraw("poʻo") } else { hawaiian.respell("poʻo", "poo") }
    expect becomes_true(3s, () => tray(tab, "Group 2") == ["upoko", "upoʻo"])
    move_chosen(tab, "Group 1")
    expect tab.has_text(css("body"), " just ") and tray(tab, "Group 2") == ["upoko", "upoʻo"]
  })
}

test "a ticked word that's moved by itself is no longer ticked" with test_tabs {
  play(() => {
    tab = load_example().open_board("head")
    tab.click("Choose all in Group 2")
    tab.click("Move Hawaiian poʻo")
    tab.click("To Not grouped")
    move_chosen(tab, "Group 1")
    expect tray(tab, "Not grouped") == ["poʻo"] and tray(tab, "Group 1").size == 5
  })
}
