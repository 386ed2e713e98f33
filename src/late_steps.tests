// Steps that reach the server after their board has changed.
import test_tabs { BrowserTab, css }
import server/scenarios { wait }
import ./groups
import ./main { play }
import ./scenes { Survey, load_example }

with scenarios

// Hina has joined Tahitian, and her ahi for "fire" waits.
fn with_hina() -> Survey {
  survey = load_example()
  survey.invite("hina", "Tahitian").give("fire", "ahi")
  survey
}

fn accept_suggestions(survey: Survey) {
  survey.lena.send(Server.groups.place(survey.suggestions("fire")))
}

fn merge_groups(tab: BrowserTab) {
  for label in ["Choose all in Group 2", "Move to…", "To Group 1"] { tab.click(label) }
}

test "a late step doesn't part a returning speaker's word from its group" with test_tabs {
  play(() => {
    survey = with_hina()
    accept_suggestions(survey)
    expect survey.score("Tahitian", "Māori") == "7 of 9"
    survey.set_removed("hina", "Tahitian", true)
    tab = survey.open_board("fire")
    tab.set_network(:offline)
    merge_groups(tab)
    survey.set_removed("hina", "Tahitian", false)
    tab.set_network(:ok)
    wait(20s)
    expect survey.score("Tahitian", "Māori") == "7 of 9" and survey.groups("fire").size == 2
    expect tab.has_text(css("body"), "has just come onto this board")
  })
}

test "a late step doesn't part a word from the group that it has joined meanwhile" with test_tabs {
  play(() => {
    survey = with_hina()
    tab = survey.open_board("fire")
    tab.set_network(:late_request(3s))
    merge_groups(tab)
    accept_suggestions(survey)
    wait(10s)
    expect survey.score("Tahitian", "Māori") == "7 of 9" and survey.groups("fire").size == 2
    expect tab.has_text(css("body"), "has just joined a group")
  })
}

test "steps in quick succession are accepted, even while a speaker shares a word" with test_tabs {
  play(() => {
    survey = with_hina()
    tab = survey.open_board("fire")
    tab.set_network(:late_request(3s))
    for label in [
      "Move Tahitian ahi", "To Group 2", "Move Tongan afi", "To New group", "Move Samoan afi",
      "To Borrowed",
    ] {
      tab.click(label)
    }

    survey.lena_in("Tahitian").give("fire", "auahi")
    expect survey.groups("fire") == ["bukawaqa", "ahi ahi afi afi"]
    wait(10s)
    expect survey.groups("fire") == ["bukawaqa", "ahi ahi ahi", "afi"]
    expect tab.texts(css("[aria-label='Borrowed'] .word")) == ["afi"]
  })
}

test "a drop is accepted though her last step joined the group that it leaves" with test_tabs {
  play(() => {
    survey = with_hina()
    tab = survey.open_board("fire")
    tab.set_network(:late_request(1s))
    for label in ["Move Tahitian ahi", "To Group 1"] { tab.click(label) }
    for key in ["space", "right"] { tab.press_in("Move bukawaqa", key) }
    wait(2s)
    tab.press("space")
    wait(1s)
    expect survey.groups("fire") == ["ahi", "bukawaqa ahi ahi afi afi"]
  })
}
