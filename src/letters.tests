// Where the buttons for letters such as ʻ and ā type.
import test_tabs { BrowserTab }
import server/scenarios
import ./main { play }
import ./scenes { load_example }
import ./words { WordDetails }

with scenarios, test_tabs

// Presses a key for each character, wherever the focus is.
fn type_on(tab: BrowserTab, text: Str) {
  for character in text.chars { tab.press("{character}") }
}

fn note_the_island(tab: BrowserTab, field: Str, gloss: Str) {
  tab.type(field, "from Ra")
  tab.click("Type ʻ for {gloss}")
  type_on(tab, "iatea")
}

test "a letter goes into the note that's being typed, and leaves the word alone" {
  play(() => {
    tahitian = load_example().lena_in("Tahitian")
    tab = tahitian.open_form()
    tab.type("Your word for fire", "auahi")
    note_the_island(tab, "Note on fire", "fire")
    tab.click("Share: fire")
    expect tahitian.words()
      .any(word => word.details == WordDetails { spelling: "auahi", note: "from Raʻiatea" })
  })
}

test "tabbing through the note to the letters leaves them typing in the word" {
  play(() => {
    tahitian = load_example().lena_in("Tahitian")
    tab = tahitian.open_form()
    tab.type("Your word for sky", "ra")
    for key in ["tab", "tab", "end", "left", "enter", "i"] { tab.press(key) }
    tab.click("Share: sky")
    expect tahitian.word("raʻi").details.note == ""
  })
}

test "a letter in an edited or an added word's note leaves its spelling and its group" {
  play(() => {
    survey = load_example()
    tab = survey.lena_in("Tahitian").open_form()
    for label in ["Given (10)", "More for rima", "Edit"] { tab.click(label) }
    note_the_island(tab, "Note", "hand")
    tab.click("Save")
    for label in ["More for mata", "Add another word"] { tab.click(label) }
    tab.type("Your word for eye", "nohi")
    note_the_island(tab, "Note on eye", "eye")
    tab.click("Share: eye")

    noted = (survey.board("hand") + survey.board("eye")).filter(it => it.note == "from Raʻiatea")
    expect noted.map(word => word.spelling) == ["rima", "nohi"]
    expect noted.map(word => word.group) == [1, none]
  })
}
