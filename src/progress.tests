// Each figure here was counted by hand, from the table in example.stet.
import calls { Seen }
import test_tabs { BrowserTab, css }
import server/scenarios { becomes_true }
import ./groups
import ./invitations
import ./main { play }
import ./meanings
import ./scenes { Islander, Survey, load_example, moving, start_survey }
import ./words

with scenarios, test_tabs

fn in_card(language: Str, selector: Str) -> Text { css("[aria-label='{language}'] {selector}") }

// What's written under the names on a language's card, once the screen has caught up. Speakers are
// in the order that they got their accounts.
fn shows(tab: BrowserTab, language: Str, expected: List<Text>) -> Bool {
  becomes_true(2s, () => tab.texts(in_card(language, ".tally > *")) == expected)
}

fn set_aside(survey: Survey, gloss: Str, is_set_aside: Bool) {
  survey.lena.send(Server.meanings.set_aside(survey.meaning_id(gloss), is_set_aside))
}

fn delete(speaker: Islander, spelling: Str) {
  speaker.client.send(Server.words.delete(speaker.language_id, Seen.of(speaker.word(spelling))))
}

test "the linguist sees how many meanings each speaker has answered" {
  play(() => {
    tab = load_example().open("languages")
    expect tab.texts(css("article h2"))
      == ["Fijian", "Tongan", "Samoan", "Tahitian", "Māori", "Hawaiian"]
    expect tab.texts(css(".tally")) == [12, 13, 12, 9, 12, 11].map(it => "{it} of 14 meanings")
    expect tab.is_visible(in_card("Tahitian", "progress[value='9'][max='14']"))
  })
}

test "a meaning counts once, for just the speaker who answered it, on a screen that's open" {
  play(() => {
    survey = load_example()
    tab = survey.open("languages")
    hina = survey.invite("hina", "Tahitian")
    expect shows(tab, "Tahitian", ["9 of 14 meanings", "0 of 14 meanings", "Not started"])
    hina.give("fire", "auahi")
    expect shows(tab, "Tahitian", ["9 of 14 meanings", "1 of 14 meanings"])
    hina.give("fire", "ahi")
    expect shows(survey.open("languages"), "Tahitian", ["9 of 14 meanings", "1 of 14 meanings"])

    delete(hina, "auahi")
    delete(hina, "ahi")
    expect shows(tab, "Tahitian", ["9 of 14 meanings", "0 of 14 meanings", "Not started"])
  })
}

test "a meaning that's set aside counts in neither number" {
  play(() => {
    survey = load_example()
    tab = survey.open("languages")
    set_aside(survey, "canoe", true)
    expect shows(tab, "Tongan", ["13 of 13 meanings", "Finished"])
    expect shows(tab, "Tahitian", ["9 of 13 meanings"])
    set_aside(survey, "water", true)
    expect shows(tab, "Tongan", ["12 of 12 meanings", "Finished"])
    expect shows(tab, "Tahitian", ["8 of 12 meanings"])
    _ = survey.lena.send(Server.meanings.add(survey.id, "bird"))
    expect shows(tab, "Tongan", ["12 of 13 meanings"])
    set_aside(survey, "water", false)
    expect shows(tab, "Tongan", ["13 of 14 meanings"])
  })
}

test "a word that's borrowed or waiting still answers its meaning" {
  play(() => {
    survey = load_example()
    tahitian = survey.board("water").filter(word => word.language == "Tahitian")
    expect tahitian.size == 2
    survey.lena.send(Server.groups.place(moving(tahitian.map(it => it.judged()), :borrowed)))
    survey.move("hand", ["rima"], :ungrouped)
    expect shows(survey.open("languages"), "Tahitian", ["9 of 14 meanings"])
  })
}

test "a removed speaker has no progress in that language, until they're let back in" {
  play(() => {
    survey = load_example()
    hina = survey.invite("hina", "Tahitian")
    hawaiian = survey.language("Hawaiian")
    _ = hina.client.send(Server.invitations.accept(hawaiian.invitation))
    hina.give_all([("fire", "auahi"), ("sky", "raʻi")])
    Islander { ..hina, language_id: hawaiian.id }.give("fish", "iʻa")
    tab = survey.open("languages")
    expect shows(tab, "Tahitian", ["9 of 14 meanings", "2 of 14 meanings"])
    expect shows(tab, "Hawaiian", ["11 of 14 meanings", "1 of 14 meanings"])

    survey.set_removed("hina", "Tahitian", true)
    expect shows(tab, "Tahitian", ["9 of 14 meanings"])
    expect tab.is_visible("Removed") and tab.count(in_card("Tahitian", "progress")) == 1
    expect shows(tab, "Hawaiian", ["11 of 14 meanings", "1 of 14 meanings"])
    tab.click("Let hina back in")
    expect shows(tab, "Tahitian", ["9 of 14 meanings", "2 of 14 meanings"])
  })
}

test "no progress is shown while the list asks for no meanings" {
  play(() => {
    survey = start_survey("")
    _ = survey.invite("hina", "Tahitian")
    tab = survey.open("languages")
    expect tab.is_visible("Remove hina") and tab.count(css(".under-name")) == 0
    _ = survey.lena.send(Server.meanings.add(survey.id, "water"))
    expect shows(tab, "Tahitian", ["0 of 1 meaning", "Not started"])
    set_aside(survey, "water", true)
    expect becomes_true(2s, () => tab.count(css(".under-name")) == 0)
  })
}

test "a word counts only while it's shared, even if it's the linguist's own" {
  play(() => {
    survey = load_example()
    hina = survey.invite("hina", "Tahitian")
    hina.give("fire", "auahi", is_shared: false)
    survey.lena_in("Tahitian").give("sky", "raʻi", is_shared: false)
    tab = survey.open("languages")
    expect shows(tab, "Tahitian", ["9 of 14 meanings", "0 of 14 meanings", "Not started"])
    hina.client.send(Server.words.share(hina.language_id, Seen.of(hina.word("auahi"))))
    expect shows(tab, "Tahitian", ["9 of 14 meanings", "1 of 14 meanings"])
    hina.withdraw("auahi")
    expect shows(tab, "Tahitian", ["9 of 14 meanings", "0 of 14 meanings", "Not started"])
  })
}
