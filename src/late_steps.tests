// Steps that reach the server after their board has changed.
import tasks
import test_tabs { BrowserTab, css }
import server/scenarios { becomes_true, wait }
import ../share/moves { Placement }
import ./boards { BoardWord }
import ./groups
import ./main { play }
import ./scenes { Survey, load_example, move_chosen, moving, sight_of, tray, two_waters }
import ./words

with scenarios

// ## A word that the step names has changed

test "a judgment is refused if either word has changed since the linguist saw it" {
  play(() => {
    (survey, ana, hemi) = two_waters()
    survey.group("water", ["wai"])
    step = moving(survey.seen("water", ["vai"]), :beside(survey.seen("water", ["wai"])[0]))
    if each(true, false) { ana.respell("vai", "tahi") } else { hemi.respell("wai", "tai") }
    expect survey.place("water", step) fails e and e.message.contains("just respelled")
  })
}

type WordChange = withdrawn | respelled | hidden | moved | borrowed

test "a step is refused whole if one of its words has changed since she saw it" {
  play(() => {
    survey = load_example()
    ulu = copy survey.seen("head", ["ulu"])[0]
    step = moving(survey.seen("head", ["upoʻo", "upoko", "poʻo"]).reversed(), :beside(ulu))
    match each(WordChange.all) {
      :withdrawn => survey.lena_in("Hawaiian").withdraw("poʻo")
      :respelled => survey.lena_in("Hawaiian").respell("poʻo", "poo")
      :hidden => survey.set_removed("lena", "Hawaiian", true)
      :moved => survey.group("head", ["poʻo"])
      :borrowed => survey.move("head", ["poʻo"], :borrowed)
    }

    before = survey.board("head")
    expect survey.place("head", step) fails e and e.message.contains("just")
    expect survey.board("head") == before and survey.score("Fijian", "Māori") == "4 of 9"
  })
}

test "a move is refused if a word has gone into or out of Borrowed since she saw it" {
  play(() => {
    survey = load_example()
    was_borrowed = each(true, false)
    if was_borrowed { survey.move("house", ["vale"], :borrowed) }
    step = moving(survey.seen("house", ["hale"]) + survey.seen("house", ["vale"]), :new_group)
    survey.move("house", ["vale"], if was_borrowed { :ungrouped } else { :borrowed })
    expect survey.place("house", step) fails e and e.message.contains("been moved")
    expect survey.groups("house") == []
  })
}

test "accepting is refused if the word that was shown as the reason has changed" {
  play(() => {
    survey = load_example()
    shown = survey.suggestions("star")
    if each(true, false) {
      survey.move("star", ["fetū"], :borrowed)
    } else {
      survey.lena_in("Samoan").withdraw("fetū")
    }

    expect survey.place("star", shown) fails e and e.message.contains("just")
    expect survey.groups("star") == ["kalokalo", "fetuʻu"]
  })
}

test "on a slow line, a word doesn't follow another that has just left its group" with test_tabs {
  play(() => {
    (survey, ana, _) = two_waters()
    ana.give("water", "suāvai")
    survey.group("water", ["vai", "wai"])
    tab = survey.open_board("water")
    tab.set_network(:late_request(3s))
    tab.click("Move Māori wai")
    tab.click("To New group")
    tab.click("Move Tongan suāvai")
    tab.click("To Group 1")
    wait(20s)
    expect tray(tab, "Group 2") == ["wai"] and tray(tab, "Not grouped") == ["suāvai"]
    expect tab.has_text(css("body"), "One of those words has just been moved.")
  })
}

test "on a slow line, grouping the rest doesn't take back a word that was just placed"
    with test_tabs {
  play(() => {
    (survey, ana, _) = two_waters()
    ana.give("water", "suāvai")
    survey.group("water", ["wai"])
    tab = survey.open_board("water")
    tab.set_network(:late_request(3s))
    tab.click("Move Tongan vai")
    tab.click("To Group 1")
    tab.click("Choose all in Not grouped")
    move_chosen(tab, "New group")
    wait(20s)
    expect tray(tab, "Group 1") == ["wai", "vai"]
  })
}

test "ticked words don't move if one has changed since it was ticked" with test_tabs {
  play(() => {
    survey = load_example()
    tab = survey.open_board("head")
    tab.click("Choose all in Group 2")
    hawaiian = survey.lena_in("Hawaiian")
    if each(true, false) { hawaiian.withdraw("poʻo") } else { hawaiian.respell("poʻo", "poo") }
    expect becomes_true(3s, () => tray(tab, "Group 2") == ["upoko", "upoʻo"])
    move_chosen(tab, "Group 1")
    expect tab.has_text(css("body"), " just ") and tray(tab, "Group 2") == ["upoko", "upoʻo"]
  })
}

test "a ticked word that has been moved and moved back doesn't stop the step" with test_tabs {
  play(() => {
    survey = load_example()
    tab = survey.open_board("house")
    tab.click("Choose Fijian vale")
    survey.move("house", ["vale"], :borrowed)
    expect becomes_true(3s, () => tray(tab, "Borrowed") == ["vale"])
    survey.move("house", ["vale"], :ungrouped)
    move_chosen(tab, "New group")
    expect tray(tab, "Group 1") == ["vale"] and survey.groups("house") == ["vale"]
  })
}

// ## The rest of the board has changed

// Hina has joined Tahitian, and her ahi for "fire" waits.
fn with_hina() -> Survey {
  survey = load_example()
  survey.invite("hina", "Tahitian").give("fire", "ahi")
  survey
}

fn merge_groups(tab: BrowserTab) {
  tab.click("Choose all in Group 2")
  move_chosen(tab, "Group 1")
}

test "a late step doesn't part a returning speaker's word from its group" with test_tabs {
  play(() => {
    survey = with_hina()
    survey.accept_suggestions("fire")
    expect survey.score("Tahitian", "Māori") == "7 of 9"
    survey.set_removed("hina", "Tahitian", true)
    tab = survey.open_board("fire")
    tab.set_network(:offline)
    merge_groups(tab)
    survey.set_removed("hina", "Tahitian", false)
    tab.set_network(:ok)
    wait(20s)
    expect survey.score("Tahitian", "Māori") == "7 of 9" and survey.groups("fire").size == 2
    expect tab.has_text(css("body"), "has just come onto this board")
  })
}

test "a late step doesn't part a word from the group that it has joined meanwhile" with test_tabs {
  play(() => {
    survey = with_hina()
    tab = survey.open_board("fire")
    tab.set_network(:late_request(3s))
    merge_groups(tab)
    survey.accept_suggestions("fire")
    wait(10s)
    expect survey.score("Tahitian", "Māori") == "7 of 9" and survey.groups("fire").size == 2
    expect tab.has_text(css("body"), "has just been put with")
  })
}

test "steps in quick succession are accepted, even while a speaker shares a word" with test_tabs {
  play(() => {
    survey = with_hina()
    tab = survey.open_board("fire")
    tab.set_network(:late_request(3s))
    for label in [
      "Move Tahitian ahi", "To Group 2", "Move Tongan afi", "To New group", "Move Samoan afi",
      "To Borrowed",
    ] {
      tab.click(label)
    }

    survey.lena_in("Tahitian").give("fire", "auahi")
    expect survey.groups("fire") == ["bukawaqa", "ahi ahi afi afi"]
    wait(10s)
    expect survey.groups("fire") == ["bukawaqa", "ahi ahi ahi", "afi"]
    expect tray(tab, "Borrowed") == ["afi"]
  })
}

test "a drop is accepted though her last step joined the group that it leaves" with test_tabs {
  play(() => {
    survey = with_hina()
    tab = survey.open_board("fire")
    tab.set_network(:late_request(1s))
    for label in ["Move Tahitian ahi", "To Group 1"] { tab.click(label) }
    for key in ["space", "right"] { tab.press_in("Move bukawaqa", key) }
    wait(2s)
    tab.press("space")
    wait(1s)
    expect survey.groups("fire") == ["ahi", "bukawaqa ahi ahi afi afi"]
  })
}

// ## Calls that arrive together

test "a word that's withdrawn while it's being grouped stays withdrawn" {
  play(() => {
    (survey, ana, _) = two_waters()
    step = moving(survey.seen("water", ["vai"]) + survey.seen("water", ["wai"]), :new_group)
    racers = [
      (copy survey.lena, Server.groups.place(step, survey.sight("water"))),
      (copy ana.client, Server.words.withdraw(ana.language_id, ana.word("vai").id)),
    ]
    _ = simulate(only: [], () => tasks.map_index(2, i => racers[i].0.post_call(racers[i].1)))
    expect survey.board("water").map(word => word.judged.spelling) == ["wai"]
    expect ana.words().map(word => word.is_shared) == [false]
  })
}

test "of two screens that move some of the same words at once, just one does" {
  play(() => {
    survey = load_example()
    steps = [
      moving(survey.seen("house", ["vale", "hale"]), :new_group),
      moving(survey.seen("house", ["hale", "whare"]), :new_group),
    ]
    sight = survey.sight("house")
    replies = simulate(only: [], () => {
      tasks.map_index(2, i => survey.lena.post_call(Server.groups.place(steps[i], sight)))
    })

    expect replies.count(reply => reply.status() == 200) == 1
    expect survey.groups("house")
      == [if replies[0].status() == 200 { "vale hale" } else { "hale whare" }]
  })
}

// ## Anything that happens before a step arrives

table Island | language: Str {
  fiji       | "Fijian"
  tonga      | "Tongan"
  aotearoa   | "Māori"
}

// Chooses among a board's words.
type Pick = Int where 0 <= it <= 5
type Target = ungrouped | borrowed | new_group | beside(Pick)
type Event = set_removed(Island, Bool) | share | move(Pick, Target)
type Events = List<Event> where it.size <= 3

fn placement(target: Target, board: [BoardWord]) -> Placement {
  match target {
    :ungrouped => :ungrouped
    :borrowed => :borrowed
    :new_group => :new_group
    :beside(pick) => {
      word = board[pick % board.size]
      if word.judged.group is none { :new_group } else { :beside(word.judged) }
    }
  }
}

fn happen(survey: Survey, event: Event) {
  board = survey.board("fire")
  match event {
    :set_removed(island, is_removed) => survey.set_removed("lena", island.language, is_removed)
    :share => {
      speaker = survey.lena_in("Tahitian")
      speaker.give("fire", "auahi{speaker.words().size}")
    }
    :move(pick, target) =>
      survey.place("fire", moving([board[pick % board.size].judged], placement(target, board)))
  }
}

// Whether NOTES.md allows a step that was made on the board `seen`, and finds it as it is `now`.
fn is_allowed(word: BoardWord, to: Placement, seen: [BoardWord], now: [BoardWord]) -> Bool {
  joined = if to is :beside(relative) { some(relative) } else { none }
  names_hold = now.has(word) and (joined is none or now.any(it => it.judged == joined))
  has_stranger = now.any(
    it => it.judged.group is not none and not seen.any(was => was.judged.id == it.judged.id)
  )
  leaves_newcomer = word.judged.group is not none
    and joined?.group != word.judged.group
    and now.any(it => it.judged.group == word.judged.group and not seen.has(it))
  names_hold and not has_stranger and not leaves_newcomer
}

test "a late step is saved or refused as NOTES.md says" (
  earlier: Events,
  meanwhile: Events,
  pick: Pick,
  target: Target,
) {
  play(() => {
    survey = with_hina()
    survey.set_removed("lena", "Tongan", true)
    for event in earlier { happen(survey, event) }
    seen = survey.board("fire")
    (word, to) = (seen[pick % seen.size], placement(target, seen))
    for event in meanwhile { happen(survey, event) }
    now = survey.board("fire")

    step = Server.groups.place(moving([word.judged], to), sight_of(seen))
    if is_allowed(word, to, seen, now) {
      survey.lena.send(step)
      for island in Island.all { happen(survey, :set_removed(island, false)) }
      expect survey.board("fire")
        .all(it => it.judged.group is none or seen.any(was => was.judged.id == it.judged.id))
    } else {
      expect survey.lena.send(step) fails e and e.message.contains(" just ")
      expect survey.board("fire") == now
    }
  })
}
