// Dragging a word to another tray, and holding one while its board changes.
import random
import test_tabs { BoundingBox, BrowserTab, css }
import server/scenarios { becomes_true, wait }
import ./boards { BoardWord }
import ./main { play }
import ./scenes { Survey, load_example, tray, two_waters }

with scenarios, test_tabs

type Means = mouse | finger | keyboard

// Lifts a word and takes it to a tray, without letting go.
fn hold(tab: BrowserTab, means: Means, spelling: Str, label: Str) {
  (handle, words) = ("Move {spelling}", css("[aria-label='Words in {label}']"))
  match means {
    :mouse => {
      tab.point_at(handle, 5.0, 5.0)
      tab.pointer_down()
      for x in [40.0, 41.0] { tab.point_at(words, x, 20.0) }
    }
    :finger => {
      tab.finger_down(handle, 5.0, 5.0)
      wait(400ms)
      for x in [40.0, 41.0] { tab.finger_move(words, x, 20.0) }
    }
    :keyboard => {
      labels = tab.texts(css(".tray h2"))
      from = labels.find_where(it => tray(tab, it).has(spelling)) else panic("no such word")
      to = labels.find(label) else panic("no such tray")
      tab.press_in(handle, "space")
      for _ in 0..(to - from).abs() {
        tab.press(if from < to { "right" } else { "left" })
      }
    }
  }
}

fn let_go(tab: BrowserTab, means: Means) {
  match means {
    :mouse => tab.pointer_up()
    :finger => tab.finger_up()
    :keyboard => tab.press("space")
  }

  wait(1s)
}

test "a word can be dragged into a group, by a mouse or a finger" {
  play(() => {
    (survey, _, _) = two_waters()
    survey.group("water", ["wai"])
    tab = survey.open_board("water")
    (vai, wai) = (css(".word", text: "vai"), css(".word", text: "wai"))
    if each(true, false) {
      tab.drag(vai, wai)
    } else {
      tab.finger_down(vai, 5.0, 5.0)
      wait(1s)
      for x in [4.0, 5.0] { tab.finger_move(wai, x, 5.0) }
      tab.finger_up()
    }

    expect becomes_true(2s, () => survey.board("water").all(word => word.judged.group == 1))
    expect tab.count(css(":checked")) == 0
  })
}

test "a held word lands in its tray, though an earlier tray has emptied" {
  set_time_limit(2m)
  play(() => {
    (survey, means) = (load_example(), each(Means.all))
    tab = survey.open_board("moon")
    hold(tab, means, "marama", "Group 2")
    survey.lena_in("Fijian").withdraw("vula")
    wait(2s)
    expect not tab.is_visible("vula")
    let_go(tab, means)
    expect survey.groups("moon") == ["mahina marama māsina māhina", "ʻāvaʻe"]
    expect survey.score("Māori", "Hawaiian") == "9 of 9"
    expect survey.score("Tahitian", "Māori") == "6 of 8"
    expect not tab.is_visible("Group 1")
  })
}

test "on a slow line, a held word lands in its tray, though her last step has added one" {
  set_time_limit(2m)
  play(() => {
    (survey, means) = (load_example(), each(Means.all))
    tab = survey.open_board("house")
    tab.resize(1280, 1200)
    tab.set_network(:late_request(1.5s))
    tab.click("Move Fijian vale")
    tab.click("To New group")
    hold(tab, means, "whare", "Borrowed")
    expect survey.groups("house") == []
    wait(3s)
    let_go(tab, means)
    expect survey.groups("house") == ["vale"] and survey.seen("house", ["whare"])[0].is_borrowed
    expect tray(tab, "Group 1") == ["vale"] and tray(tab, "Borrowed") == ["whare"]
  })
}

test "a held word joins its group, though the group's first word has gone" {
  play(() => {
    survey = load_example()
    tab = survey.open_board("moon")
    hold(tab, :keyboard, "marama", "Group 2")
    survey.lena_in("Hawaiian").withdraw("mahina")
    wait(2s)
    let_go(tab, :keyboard)
    expect tray(tab, "Group 2") == ["marama", "māsina", "māhina"]
  })
}

test "a drop is refused with the reason if the word or its group has gone" {
  play(() => {
    survey = load_example()
    tab = survey.open_board("moon")
    hold(tab, :keyboard, "marama", "Group 1")
    (language, spelling) = each(("Fijian", "vula"), ("Māori", "marama"))
    survey.lena_in(language).withdraw(spelling)
    wait(2s)
    before = survey.board("moon")
    let_go(tab, :keyboard)
    expect survey.board("moon") == before and tab.has_text(css("body"), "just withdrawn it")
  })
}

test "a withdrawn word leaves the suggestions at once, even during a drag" {
  play(() => {
    survey = load_example()
    tab = survey.open_board("star")
    hold(tab, :keyboard, "hōkū", "Group 2")
    survey.lena_in("Māori").withdraw("whetū")
    wait(2s)
    expect not tab.has_text(css("main"), "whetū")
    tab.press("escape")
    expect tray(tab, "Not grouped") == ["hōkū"]
  })
}

test "on a phone, a held word lands in its tray, though the heading above has grown" {
  play(() => {
    survey = load_example()
    tab = survey.open_board("moon")
    tab.resize(390, 1600)
    hold(tab, :finger, "marama", "Group 3")
    survey.reword("moon", "moon", hint: "not the month ".repeat(14))
    wait(2s)
    let_go(tab, :finger)
    expect survey.groups("moon").has("marama ʻāvaʻe")
  })
}

test "a drop in the word's own tray isn't a step, so it leaves a hidden word in its group" {
  play(() => {
    survey = load_example()
    survey.set_removed("lena", "Hawaiian", true)
    tab = survey.open_board("moon")
    hold(tab, :keyboard, "marama", "Borrowed")
    is_taken_back = each(true, false)
    if is_taken_back {
      for _ in ["New group", "Group 4"] { tab.press("left") }
    }

    let_go(tab, :keyboard)
    survey.set_removed("lena", "Hawaiian", false)
    (label, score) = if is_taken_back { ("Group 2", "8 of 9") } else { ("Not grouped", "7 of 8") }
    expect becomes_true(2s, () => tray(tab, label).has("mahina"))
    expect survey.score("Samoan", "Hawaiian") == score
  })
}

// ## Any change during any drag

type BoardChange = withdrawn | respelled | shared | regrouped | merged | borrowed

// Does something elsewhere to the board for "star". `fresh` is a spelling that it hasn't had.
fn change_board(survey: Survey, kind: BoardChange, word: BoardWord, fresh: Text) {
  speaker = survey.lena_in(word.language)
  match kind {
    :withdrawn => speaker.withdraw(word.judged.spelling)
    :respelled => speaker.respell(word.judged.spelling, fresh)
    :shared => speaker.give("star", fresh)
    :regrouped => survey.group("star", [word.judged.spelling])
    :merged => if survey.board("star").first_where(it => it.judged.group is not none)
        is some(other) {
      survey.move("star", [word.judged.spelling], :beside(other.judged))
    }
    :borrowed => survey.move("star", [word.judged.spelling], :borrowed)
  }
}

fn label_of(word: BoardWord) -> Text {
  if word.judged.group is some(group) { return "Group {group}" }
  if word.judged.is_borrowed { "Borrowed" } else { "Not grouped" }
}

// Whether a word is in the tray that had this label and these words when she took it there.
fn has_landed(id: Str, label: Str, fellows: [BoardWord], board: [BoardWord]) -> Bool {
  word = board.first_where(it => it.judged.id == id) else return false
  together = board.filter(it => it.judged.id != id and label_of(it) == label_of(word))
  if label == "New group" { return word.judged.group is not none and together.is_empty() }
  label_of(word) == label and (word.judged.group is none or together.any(it => fellows.has(it)))
}

// Whether moving this word would leave another in a group that she hasn't seen it in: one that's
// new to the board, or one that has joined this word's group.
fn leaves_unseen(word: BoardWord, seen: [BoardWord], now: [BoardWord]) -> Bool {
  now.filter(it => it.judged.group is not none).any(other => {
    was = seen.first_where(it => it.judged.id == other.judged.id) else return true
    other.judged.group == word.judged.group and was.judged.group != word.judged.group
  })
}

// A hand is never quite still. The top bar is at the window's corner.
fn tremble(tab: BrowserTab, means: Means, at: BoundingBox) {
  (bar, x, y) = (css(".shell > header"), at.x + 42.0, at.y + 20.0)
  match means {
    :mouse => tab.point_at(bar, x, y)
    :finger => tab.finger_move(bar, x, y)
    :keyboard => {}
  }
}

test "a held word lands in its tray, or else nothing changes and she's told" {
  set_time_limit(2m)
  play(() => {
    (survey, means) = (load_example(), each(Means.all))
    var rng = random.new(each(0..4))  // A run in Chromium takes seconds.
    tab = survey.open_board("star")
    tab.resize(1280, 1600)
    tab.set_frame_rate(5)
    for round in 0..3 {
      survey.lena_in("Tahitian").give("star", "fetiʻa{round}")
      tab.reload()
      seen = survey.board("star")
      word = seen[rng.below(seen.size)]
      labels = tab.texts(css(".tray h2")).filter(it => it != label_of(word))
      label = labels[rng.below(labels.size)]
      fellows = seen.filter(it => label_of(it) == label)
      hold(tab, means, word.judged.spelling, label)
      held_at = tab.bounding_box(css("[aria-label='Words in {label}']"))

      for number in 0..2 {
        words = survey.board("star")
        kind = BoardChange.all[rng.below(BoardChange.all.size)]
        change_board(survey, kind, words[rng.below(words.size)], "new{round}{number}")
      }

      wait(2s)
      before = survey.board("star")
      tremble(tab, means, held_at)
      let_go(tab, means)
      after = survey.board("star")
      has_tray = not label.starts_with("Group") or fellows.any(it => before.has(it))
      is_told = tab.has_text(css("body"), " just ")
      if before.has(word) and has_tray and not leaves_unseen(word, seen, before) {
        expect has_landed(word.judged.id, label, fellows, after) and not is_told
        expect after.filter(it => it.judged.id != word.judged.id)
          == before.filter(it => it.judged.id != word.judged.id)
      } else {
        expect after == before and is_told
      }
    }
  })
}
