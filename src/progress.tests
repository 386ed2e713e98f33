// Each figure here was counted by hand, from the table in example.stet.
import test_tabs { BrowserTab, css }
import server/scenarios { becomes_true }
import ./invitations
import ./main { play }
import ./progress
import ./scenes { Islander, load_example, moving, start_survey }

with scenarios, test_tabs

fn in_card(language: Str, selector: Str) -> Text { css("[aria-label='{language}'] {selector}") }

// What's written under the names on a language's card, once the screen has caught up. Speakers are
// in the order that they got their accounts.
fn shows(tab: BrowserTab, language: Str, expected: List<Text>) -> Bool {
  becomes_true(2s, () => tab.texts(in_card(language, ".tally > *")) == expected)
}

fn open_left(tab: BrowserTab, language: Str, name: Str) {
  tab.click(in_card(language, "summary[aria-label='Still to answer for {name}']"))
}

fn has_left(tab: BrowserTab, language: Str, name: Str, expected: Str) -> Bool {
  items = in_card(language, "[aria-label='Meanings that {name} has left'] li")
  becomes_true(2s, () => tab.texts(items).join(" ") == expected)
}

test "the linguist sees how many meanings each speaker has answered" {
  play(() => {
    tab = load_example().open("languages")
    expect tab.texts(css("article h2"))
      == ["Fijian", "Tongan", "Samoan", "Tahitian", "Māori", "Hawaiian"]
    expect tab.texts(css(".tally")) == [12, 13, 12, 9, 12, 11].map(it => "{it} of 14 meanings")
    expect tab.is_visible(in_card("Tahitian", "progress[value='9'][max='14']"))
    expect not tab.is_visible("fire")
    open_left(tab, "Tahitian", "lena")
    expect has_left(tab, "Tahitian", "lena", "fire sky star rain canoe")
  })
}

test "a meaning counts once, for just the speaker who answered it, on a screen that's open" {
  play(() => {
    survey = load_example()
    tab = survey.open("languages")
    hina = survey.invite("hina", "Tahitian")
    expect shows(tab, "Tahitian", ["9 of 14 meanings", "0 of 14 meanings", "Not started"])
    for name in ["lena", "hina"] { open_left(tab, "Tahitian", name) }
    after_fire = "moon sun fish head tooth sky house star rain canoe"
    expect has_left(tab, "Tahitian", "hina", "water hand eye fire {after_fire}")

    hina.give("fire", "auahi")
    expect shows(tab, "Tahitian", ["9 of 14 meanings", "1 of 14 meanings"])
    expect has_left(tab, "Tahitian", "hina", "water hand eye {after_fire}")
    expect has_left(tab, "Tahitian", "lena", "fire sky star rain canoe")
    hina.give("fire", "ahi")
    expect shows(survey.open("languages"), "Tahitian", ["9 of 14 meanings", "1 of 14 meanings"])

    hina.delete("auahi")
    hina.delete("ahi")
    expect shows(tab, "Tahitian", ["9 of 14 meanings", "0 of 14 meanings", "Not started"])
  })
}

test "a meaning that's set aside counts in neither number" {
  play(() => {
    survey = load_example()
    tab = survey.open("languages")
    survey.set_aside("canoe", true)
    expect shows(tab, "Tongan", ["13 of 13 meanings", "Finished"])
    expect tab.count(in_card("Tongan", "details")) == 0
    expect shows(tab, "Tahitian", ["9 of 13 meanings"])
    survey.set_aside("water", true)
    expect shows(tab, "Tongan", ["12 of 12 meanings", "Finished"])
    expect shows(tab, "Tahitian", ["8 of 12 meanings"])
    _ = survey.add_meanings("bird")
    expect shows(tab, "Tongan", ["12 of 13 meanings"])
    open_left(tab, "Tongan", "lena")
    expect has_left(tab, "Tongan", "lena", "bird")
    survey.set_aside("water", false)
    expect shows(tab, "Tongan", ["13 of 14 meanings"])
  })
}

test "a word that's borrowed or waiting still answers its meaning" {
  play(() => {
    survey = load_example()
    tahitian = survey.seen("water", ["vai", "pape"], language: "Tahitian")
    expect tahitian.size == 2
    survey.place("water", moving(tahitian, :borrowed))
    survey.move("hand", ["rima"], :ungrouped)
    expect shows(survey.open("languages"), "Tahitian", ["9 of 14 meanings"])
  })
}

test "a removed speaker has no progress in that language, until they're let back in" {
  play(() => {
    survey = load_example()
    hina = survey.invite("hina", "Tahitian")
    hawaiian = survey.language("Hawaiian")
    _ = hina.client.send(Server.invitations.accept(hawaiian.invitation))
    hina.give_all([("fire", "auahi"), ("sky", "raʻi")])
    Islander { ..hina, language_id: hawaiian.id }.give("fish", "iʻa")
    tab = survey.open("languages")
    expect shows(tab, "Tahitian", ["9 of 14 meanings", "2 of 14 meanings"])
    expect shows(tab, "Hawaiian", ["11 of 14 meanings", "1 of 14 meanings"])

    open_left(tab, "Tahitian", "hina")
    survey.set_removed("hina", "Tahitian", true)
    expect shows(tab, "Tahitian", ["9 of 14 meanings"])
    expect tab.is_visible("Removed") and tab.count(in_card("Tahitian", "progress")) == 1
    expect tab.count(in_card("Tahitian", "details")) == 1
    hina_id = copy survey.language("Tahitian").speakers[1].id
    expect survey.lena.send(Server.progress.still_to_answer(hina.language_id, hina_id)) == []
    expect shows(tab, "Hawaiian", ["11 of 14 meanings", "1 of 14 meanings"])
    tab.click("Let hina back in")
    expect shows(tab, "Tahitian", ["9 of 14 meanings", "2 of 14 meanings"])
  })
}

test "no progress is shown while the list asks for no meanings" {
  play(() => {
    survey = start_survey("")
    _ = survey.invite("hina", "Tahitian")
    tab = survey.open("languages")
    expect tab.is_visible("Remove hina") and tab.count(css(".under-name")) == 0
    _ = survey.add_meanings("water")
    expect shows(tab, "Tahitian", ["0 of 1 meaning", "Not started"])
    survey.set_aside("water", true)
    expect becomes_true(2s, () => tab.count(css(".under-name")) == 0)
  })
}

test "a word counts only while it's shared, even if it's the linguist's own" {
  play(() => {
    survey = load_example()
    hina = survey.invite("hina", "Tahitian")
    hina.give("fire", "auahi", is_shared: false)
    survey.lena_in("Tahitian").give("sky", "raʻi", is_shared: false)
    tab = survey.open("languages")
    expect shows(tab, "Tahitian", ["9 of 14 meanings", "0 of 14 meanings", "Not started"])
    hina.share("auahi")
    expect shows(tab, "Tahitian", ["9 of 14 meanings", "1 of 14 meanings"])
    hina.withdraw("auahi")
    expect shows(tab, "Tahitian", ["9 of 14 meanings", "0 of 14 meanings", "Not started"])
  })
}

test "a reworded meaning keeps its answers and its place, and is named as it's now worded" {
  play(() => {
    survey = load_example()
    survey.reword("water", "fresh water")
    survey.reword("sky", "heavens")
    tab = survey.open("languages")
    open_left(tab, "Tahitian", "lena")
    expect shows(tab, "Tahitian", ["9 of 14 meanings"])
    expect has_left(tab, "Tahitian", "lena", "fire heavens star rain canoe")
  })
}

test "on a phone's screen, 1,000 meanings are opened and scrolled with just a keyboard" {
  play(() => {
    glosses = List.filled_by(1_000, number => "{number}".pad_end(60, 'w'))
    survey = start_survey(glosses.join("\n"))
    _ = survey.invite("hina", "Tahitian")
    tab = survey.open("languages")
    tab.resize(320, 700)
    expect shows(tab, "Tahitian", ["0 of 1,000 meanings", "Not started"])
    tab.press_in("Remove hina", "tab")
    tab.press("enter")
    expect has_left(tab, "Tahitian", "hina", glosses.join(" "))
    expect not tab.overflows_horizontally(css("html, .meanings-left"))

    tab.press("tab")
    expect tab.is_focused(css(".meanings-left"))
    tab.press("end")
    expect becomes_true(2s, () => {
      tab.bounding_box(css(".meanings-left li:last-child"))
        .overlaps(tab.bounding_box(css(".meanings-left")))
    })
  })
}
