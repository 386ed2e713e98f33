// Where the buttons for letters such as ʻ and ā type.
import random
import test_tabs { BrowserTab }
import server/scenarios
import ./main { play }
import ./scenes { load_example, start_survey }
import ./words { WordDetails }

with scenarios, test_tabs

// Presses a key for each character, wherever the focus is.
fn type_on(tab: BrowserTab, text: Str) {
  for character in text.chars { tab.press("{character}") }
}

fn note_the_island(tab: BrowserTab, field: Str, gloss: Str) {
  tab.type(field, "from Ra")
  tab.click("Type ʻ for {gloss}")
  type_on(tab, "iatea")
}

test "the letter buttons type what a keyboard lacks" {
  play(() => {
    tab = start_survey().invite("ana", "Tongan").open_form()
    tab.type("Your word for fire", "la")
    tab.click("Type ʻ for fire")
    tab.click("Type ā for fire")
    expect tab.value("Your word for fire") == "laʻā"
  })
}

test "the letter buttons can be used with just a keyboard" {
  play(() => {
    tab = start_survey().invite("ana", "Tongan").open_form()
    tab.type("Your word for fire", "la")
    for key in ["tab", "tab"] { tab.press(key) }
    expect tab.is_focused("Type ā for fire")
    for key in ["end", "left", "enter"] { tab.press(key) }
    expect tab.value("Your word for fire") == "laʻ" and tab.is_focused("Your word for fire")

    // They're one stop for the Tab key, so that Share is never far.
    for key in ["tab", "tab", "tab"] { tab.press(key) }
    expect tab.is_focused("Keep private: fire")
  })
}

test "the dialog for editing a word has the letter buttons too" {
  play(() => {
    ana = start_survey().invite("ana", "Tongan")
    ana.give("fire", "lā")
    tab = ana.open_form()
    for label in ["Given (1)", "More for lā", "Edit"] { tab.click(label) }
    tab.press_in("Spelling", "end")
    tab.click("Type ā for fire")
    for key in ["left", "tab", "end", "left", "enter"] { tab.press(key) }
    expect tab.value("Spelling") == "lāʻā" and tab.is_focused("Spelling")
    tab.click("Save")
    expect ana.words().map(word => word.details.spelling) == ["lāʻā"]
  })
}

test "a letter goes into the note that's being typed, and leaves the word alone" {
  play(() => {
    tahitian = load_example().lena_in("Tahitian")
    tab = tahitian.open_form()
    tab.type("Your word for fire", "auahi")
    note_the_island(tab, "Note on fire", "fire")
    tab.click("Share: fire")
    expect tahitian.words()
      .any(word => word.details == WordDetails { spelling: "auahi", note: "from Raʻiatea" })
  })
}

test "tabbing through the note to the letters leaves them typing in the word" {
  play(() => {
    tahitian = load_example().lena_in("Tahitian")
    tab = tahitian.open_form()
    tab.type("Your word for sky", "ra")
    for key in ["tab", "tab", "end", "left", "enter", "i"] { tab.press(key) }
    tab.click("Share: sky")
    expect tahitian.word("raʻi").details.note == ""
  })
}

test "a letter in an edited or an added word's note leaves its spelling and its group" {
  play(() => {
    survey = load_example()
    tab = survey.lena_in("Tahitian").open_form()
    for label in ["Given (10)", "More for rima", "Edit"] { tab.click(label) }
    note_the_island(tab, "Note", "hand")
    tab.click("Save")
    for label in ["More for mata", "Add another word"] { tab.click(label) }
    tab.type("Your word for eye", "nohi")
    note_the_island(tab, "Note on eye", "eye")
    tab.click("Share: eye")

    noted = (survey.board("hand") + survey.board("eye")).filter(it => it.note == "from Raʻiatea")
    expect noted.map(word => word.judged.spelling) == ["rima", "nohi"]
    expect noted.map(word => word.judged.group) == [1, none]
  })
}

test "a letter goes to the word if she has been in neither field, or only tabbed through" {
  play(() => {
    tab = load_example().lena_in("Tahitian").open_form()
    tab.click("Note on fire")
    tab.click("Type ʻ for sky")
    expect tab.value("Your word for sky") == "ʻ" and tab.value("Note on fire") == ""

    tab.focus("Your word for rain")
    for key in ["tab", "tab", "enter"] { tab.press(key) }
    expect tab.value("Your word for rain") == "ā" and tab.value("Note on rain") == ""
  })
}

test "a letter goes into the middle of a saved note, where she has put the cursor" {
  play(() => {
    tahitian = load_example().lena_in("Tahitian")
    tahitian.respell("rima", "rima", note: "Tahaa")
    tab = tahitian.open_form()
    for label in ["Given (10)", "More for rima", "Edit"] { tab.click(label) }
    for key in ["tab", "tab", "end", "left"] { tab.press(key) }
    if each(true, false) {
      tab.click("Type ʻ for hand")
    } else {
      for key in ["shift+tab", "end", "left", "enter"] { tab.press(key) }
    }

    tab.click("Save")
    expect tahitian.word("rima").details.note == "Tahaʻa"
  })
}

test "tabbing back through the note doesn't let a letter replace it" {
  play(() => {
    tab = load_example().lena_in("Tahitian").open_form()
    tab.type("Note on fire", "Porapor")
    for key in ["shift+tab", "tab", "tab", "enter"] { tab.press(key) }
    expect tab.value("Note on fire") == "Poraporā"
  })
}

test "a letter replaces what's selected, in the word or its note" {
  play(() => {
    tab = load_example().lena_in("Tahitian").open_form()
    tab.type("Your word for sky", "raki")
    for key in ["left", "shift+left"] { tab.press(key) }
    tab.click("Type ʻ for sky")
    expect tab.value("Your word for sky") == "raʻi"

    tab.type("Note on fire", "from Rakiatea")
    for _ in 0.."iatea".size { tab.press("left") }
    tab.press("shift+left")
    tab.click("Type ʻ for fire")
    expect tab.value("Note on fire") == "from Raʻiatea" and tab.value("Your word for fire") == ""
  })
}

// ## Any way of filling in a word and its note

type Form = blank | synonym | rewrite
type Part = word | note

type Action = click_in(Part) | tab_into(Part) | type_a | click_letter | tap_letter | tab_to_letter

const actions: List<Action> = [
  :click_in(:word), :click_in(:note), :tab_into(:word), :tab_into(:note), :type_a, :click_letter,
  :tap_letter, :tab_to_letter,
]

// A run in Chromium takes seconds, so there are few, and each takes every action three times.
fn drawn_actions(seed: Int) -> List<Action> {
  var drawn = actions + actions + actions, rng = random.new(u64(seed))
  rng.shuffle(edit drawn)
  drawn
}

// The labels of a form's word, its note and its button for ā.
data Labels { word: Text, note: Text, letter: Text }

fn Labels.of(self, part: Part) -> Text {
  if part is :word { @word } else { @note }
}

fn open(tab: BrowserTab, form: Form) -> Labels {
  gloss = if form is :blank { "fire" } else { "hand" }
  letter = "Type ā for {gloss}"
  if form is not :blank {
    item = if form is :rewrite { "Edit" } else { "Add another word" }
    for label in ["Given (10)", "More for rima", item] { tab.click(label) }
  }

  if form is :rewrite { return Labels { word: "Spelling", note: "Note", letter } }
  Labels { word: "Your word for {gloss}", note: "Note on {gloss}", letter }
}

// Presses Tab or Shift+Tab, whichever leads there.
fn tab_to(tab: BrowserTab, form: Form, labels: Labels, wanted: Text) {
  order = if form is :rewrite {
    [labels.word, labels.letter, labels.note]
  } else {
    [labels.word, labels.note, labels.letter]
  }

  from = order.find_where(label => tab.is_focused(label)) else panic("the form has the focus")
  to = order.find(wanted) else panic("it's part of the form")
  for _ in 0..(to - from).abs() {
    tab.press(if from < to { "tab" } else { "shift+tab" })
  }
}

test "a letter goes where NOTES.md says, and typing carries on there" {
  set_time_limit(2m)
  play(() => {
    tab = load_example().lena_in("Tahitian").open_form()
    form = each(Form.all)
    labels = open(tab, form)
    var texts = Map.of(Part.all, part => (part, tab.value(labels.of(part))))
    var cursor = Part.word, typed_in: Part? = none

    // She starts in the word, and always moves to the end of a field that she enters.
    for action in [Action.click_in(:word)] + drawn_actions(each(0..4)) {
      match action {
        :click_in(part) => tab.click(labels.of(part))
        :tab_into(part) => tab_to(tab, form, labels, labels.of(part))
        :type_a => tab.press("a")
        :click_letter => tab.click(labels.letter)
        :tap_letter => tab.tap(labels.letter)
        :tab_to_letter => {
          tab_to(tab, form, labels, labels.letter)
          tab.press("enter")
          cursor = typed_in else cursor
        }
      }

      if action is :click_in(part) | :tab_into(part) {
        tab.press("end")
        cursor = part
      } else {
        texts.get_or_insert(cursor, "").add(if action is :type_a { "a" } else { "ā" })
        typed_in = cursor
      }

      for part, text in texts { expect tab.value(labels.of(part)) == text }
      expect tab.is_focused(labels.of(cursor))
    }
  })
}
