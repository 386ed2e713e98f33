// A word that the linguist is holding while its board changes.
import test_tabs { BrowserTab, css }
import server/scenarios { wait }
import ./main { play }
import ./scenes { load_example }

with scenarios, test_tabs

type Means = mouse | finger | keyboard

fn tray(tab: BrowserTab, label: Str) -> List<Text> {
  tab.texts(css("[aria-label='{label}'] .word"))
}

// Lifts a word and takes it to a tray, without letting go.
fn hold(tab: BrowserTab, means: Means, spelling: Str, label: Str) {
  (handle, words) = ("Move {spelling}", css("[aria-label='Words in {label}']"))
  match means {
    :mouse => {
      tab.point_at(handle, 5.0, 5.0)
      tab.pointer_down()
      for x in [40.0, 41.0] { tab.point_at(words, x, 20.0) }
    }
    :finger => {
      tab.finger_down(handle, 5.0, 5.0)
      wait(400ms)
      for x in [40.0, 41.0] { tab.finger_move(words, x, 20.0) }
    }
    :keyboard => {
      labels = tab.texts(css(".tray h2"))
      from = labels.find_where(it => tray(tab, it).has(spelling)) else panic("no such word")
      to = labels.find(label) else panic("no such tray")
      tab.press_in(handle, "space")
      for _ in 0..(to - from).abs() {
        tab.press(if from < to { "right" } else { "left" })
      }
    }
  }
}

fn let_go(tab: BrowserTab, means: Means) {
  match means {
    :mouse => tab.pointer_up()
    :finger => tab.finger_up()
    :keyboard => tab.press("space")
  }

  wait(1s)
}

test "a held word lands in its tray, though an earlier tray has emptied" {
  set_time_limit(2m)
  play(() => {
    (survey, means) = (load_example(), each(Means.all))
    tab = survey.open_board("moon")
    hold(tab, means, "marama", "Group 2")
    survey.lena_in("Fijian").withdraw("vula")
    wait(2s)
    expect not tab.is_visible("vula")
    let_go(tab, means)
    expect survey.groups("moon") == ["mahina marama māsina māhina", "ʻāvaʻe"]
    expect survey.score("Māori", "Hawaiian") == "9 of 9"
    expect survey.score("Tahitian", "Māori") == "6 of 8"
    expect not tab.is_visible("Group 1")
  })
}

test "on a slow line, a held word lands in its tray, though her last step has added one" {
  set_time_limit(2m)
  play(() => {
    (survey, means) = (load_example(), each(Means.all))
    tab = survey.open_board("house")
    tab.resize(1280, 1200)
    tab.set_network(:late_request(1.5s))
    tab.click("Move Fijian vale")
    tab.click("To New group")
    hold(tab, means, "whare", "Borrowed")
    expect survey.groups("house") == []
    wait(3s)
    let_go(tab, means)
    expect survey.groups("house") == ["vale"] and survey.seen("house", ["whare"])[0].is_borrowed
    expect tray(tab, "Group 1") == ["vale"] and tray(tab, "Borrowed") == ["whare"]
  })
}
