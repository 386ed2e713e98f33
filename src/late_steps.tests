// Steps that reach the server after their board has changed.
import test_tabs { BrowserTab, css }
import server/scenarios { wait }
import ./groups { BoardWord, Placement }
import ./main { play }
import ./scenes { Survey, load_example, move_chosen, moving, sight_of, tray }

with scenarios

// Hina has joined Tahitian, and her ahi for "fire" waits.
fn with_hina() -> Survey {
  survey = load_example()
  survey.invite("hina", "Tahitian").give("fire", "ahi")
  survey
}

fn merge_groups(tab: BrowserTab) {
  tab.click("Choose all in Group 2")
  move_chosen(tab, "Group 1")
}

test "a late step doesn't part a returning speaker's word from its group" with test_tabs {
  play(() => {
    survey = with_hina()
    survey.accept_suggestions("fire")
    expect survey.score("Tahitian", "Māori") == "7 of 9"
    survey.set_removed("hina", "Tahitian", true)
    tab = survey.open_board("fire")
    tab.set_network(:offline)
    merge_groups(tab)
    survey.set_removed("hina", "Tahitian", false)
    tab.set_network(:ok)
    wait(20s)
    expect survey.score("Tahitian", "Māori") == "7 of 9" and survey.groups("fire").size == 2
    expect tab.has_text(css("body"), "has just come onto this board")
  })
}

test "a late step doesn't part a word from the group that it has joined meanwhile" with test_tabs {
  play(() => {
    survey = with_hina()
    tab = survey.open_board("fire")
    tab.set_network(:late_request(3s))
    merge_groups(tab)
    survey.accept_suggestions("fire")
    wait(10s)
    expect survey.score("Tahitian", "Māori") == "7 of 9" and survey.groups("fire").size == 2
    expect tab.has_text(css("body"), "has just been put with")
  })
}

test "steps in quick succession are accepted, even while a speaker shares a word" with test_tabs {
  play(() => {
    survey = with_hina()
    tab = survey.open_board("fire")
    tab.set_network(:late_request(3s))
    for label in [
      "Move Tahitian ahi", "To Group 2", "Move Tongan afi", "To New group", "Move Samoan afi",
      "To Borrowed",
    ] {
      tab.click(label)
    }

    survey.lena_in("Tahitian").give("fire", "auahi")
    expect survey.groups("fire") == ["bukawaqa", "ahi ahi afi afi"]
    wait(10s)
    expect survey.groups("fire") == ["bukawaqa", "ahi ahi ahi", "afi"]
    expect tray(tab, "Borrowed") == ["afi"]
  })
}

test "a drop is accepted though her last step joined the group that it leaves" with test_tabs {
  play(() => {
    survey = with_hina()
    tab = survey.open_board("fire")
    tab.set_network(:late_request(1s))
    for label in ["Move Tahitian ahi", "To Group 1"] { tab.click(label) }
    for key in ["space", "right"] { tab.press_in("Move bukawaqa", key) }
    wait(2s)
    tab.press("space")
    wait(1s)
    expect survey.groups("fire") == ["ahi", "bukawaqa ahi ahi afi afi"]
  })
}

// ## Anything that happens before a step arrives

table Island | language: Str {
  fiji       | "Fijian"
  tonga      | "Tongan"
  aotearoa   | "Māori"
}

// Chooses among a board's words.
type Pick = Int where 0 <= it <= 5
type Target = ungrouped | borrowed | new_group | beside(Pick)
type Event = set_removed(Island, Bool) | share | move(Pick, Target)
type Events = List<Event> where it.size <= 3

fn placement(target: Target, board: [BoardWord]) -> Placement {
  match target {
    :ungrouped => :ungrouped
    :borrowed => :borrowed
    :new_group => :new_group
    :beside(pick) => {
      word = board[pick % board.size]
      if word.group is none { :new_group } else { :beside(word.judged()) }
    }
  }
}

fn happen(survey: Survey, event: Event) {
  board = survey.board("fire")
  match event {
    :set_removed(island, is_removed) => survey.set_removed("lena", island.language, is_removed)
    :share => {
      speaker = survey.lena_in("Tahitian")
      speaker.give("fire", "auahi{speaker.words().size}")
    }
    :move(pick, target) =>
      survey.place("fire", moving([board[pick % board.size].judged()], placement(target, board)))
  }
}

// Whether NOTES.md allows a step that was made on the board `seen`, and finds it as it is `now`.
fn is_allowed(word: BoardWord, to: Placement, seen: [BoardWord], now: [BoardWord]) -> Bool {
  joined = if to is :beside(relative) { some(relative) } else { none }
  names_hold = now.has(word) and (joined is none or now.any(it => it.judged() == joined))
  has_stranger = now.any(it => it.group is not none and not seen.any(was => was.id == it.id))
  leaves_newcomer = word.group is not none
    and joined?.group != word.group
    and now.any(it => it.group == word.group and not seen.has(it))
  names_hold and not has_stranger and not leaves_newcomer
}

test "a late step is saved or refused as NOTES.md says" (
  earlier: Events,
  meanwhile: Events,
  pick: Pick,
  target: Target,
) {
  play(() => {
    survey = with_hina()
    survey.set_removed("lena", "Tongan", true)
    for event in earlier { happen(survey, event) }
    seen = survey.board("fire")
    (word, to) = (seen[pick % seen.size], placement(target, seen))
    for event in meanwhile { happen(survey, event) }
    now = survey.board("fire")

    step = Server.groups.place(moving([word.judged()], to), sight_of(seen))
    if is_allowed(word, to, seen, now) {
      survey.lena.send(step)
      for island in Island.all { happen(survey, :set_removed(island, false)) }
      expect survey.board("fire").all(it => it.group is none or seen.any(was => was.id == it.id))
    } else {
      expect survey.lena.send(step) fails e and e.message.contains(" just ")
      expect survey.board("fire") == now
    }
  })
}
