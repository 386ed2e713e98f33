// Each figure here was worked out by hand, from the example or from this table. A number is a
// word's group.
//
//            Tongan           Samoan             Māori
//   water    vai 1            vai 1              wai 1
//   hand     nima 1           lima 1, ʻaʻao 2    ringa 1, ringaringa 1
//   moon     māhina 1         māsina 1           marama 2
//   fire     afi 1            afi (ungrouped)    ahi (unshared)
import test_tabs { BrowserTab, css }
import server/scenarios { becomes_true, kill, start }
import ./main { play }
import ./scenes { Islander, Survey, load_example, start_survey }

with scenarios

// Returns the survey, and the speaker of Māori.
fn three_languages() -> (Survey, Islander) {
  survey = start_survey("water\nhand\nmoon\nfire")
  ana = survey.invite("ana", "Tongan")
  sina = survey.invite("sina", "Samoan")
  hemi = survey.invite("hemi", "Māori")
  ana.give_all([("water", "vai"), ("hand", "nima"), ("moon", "māhina"), ("fire", "afi")])
  sina.give_all([
    ("water", "vai"), ("hand", "lima"), ("hand", "ʻaʻao"), ("moon", "māsina"), ("fire", "afi"),
  ])
  hemi.give_all([("water", "wai"), ("hand", "ringa"), ("hand", "ringaringa"), ("moon", "marama")])
  hemi.give("fire", "ahi", is_shared: false)

  survey.group("water", ["vai", "wai"])
  survey.group("hand", ["nima", "lima", "ringa", "ringaringa"])
  survey.group("hand", ["ʻaʻao"])
  survey.group("moon", ["māhina", "māsina"])
  survey.group("moon", ["marama"])
  survey.move("fire", ["afi"], :new_group, language: "Tongan")
  (survey, hemi)
}

// Checks both halves of the table, given the scores of Tongan and Samoan, Tongan and Māori, and
// Samoan and Māori.
fn shows(tab: BrowserTab, a: Text, b: Text, c: Text) -> Bool {
  becomes_true(2s, () => tab.texts(css(".tile strong")) == [a, b, a, c, b, c])
}

test "the linguist and the speakers see each pair's score" with test_tabs {
  play(() => {
    (survey, hemi) = three_languages()
    _ = survey.add_language("Fijian")
    for tab in [survey.open("results"), hemi.client.open_tab("/lists/{survey.id}/results")] {
      expect shows(tab, "3 of 3", "2 of 3", "2 of 3")
      expect tab.texts(css(".tile small"))[..3] == ["100%", "67%", "Not compared"]
      expect tab.texts(css(".stats dd")) == ["4", "4", "13", "1", "0"]
    }
  })
}

test "a pair's screen shows the words behind its score" with test_tabs {
  play(() => {
    (survey, hemi) = three_languages()
    tab = survey.open("results/{survey.language("Samoan").id}/{hemi.language_id}")
    expect tab.has_text(css("hgroup"), "Related words for 2 of 3 meanings compared (67%).")
    expect tab.texts(css("td .badge")) == ["Related", "Related", "Not related", "Not compared"]
    expect tab.texts(css("td .word"))
      == ["vai", "wai", "lima", "ʻaʻao", "ringa", "ringaringa", "māsina", "marama", "afi"]
  })
}

test "a word that two speakers have given is shown once, if both are in one group" with test_tabs {
  play(() => {
    survey = load_example()
    teva = survey.invite("teva", "Tahitian")
    teva.give("hand", "rima")
    tab = survey.open("results/{survey.language("Samoan").id}/{teva.language_id}")
    tahitian_hands = css("tbody tr:nth-child(2) td:nth-child(3) > div > div")
    expect tab.texts(tahitian_hands) == ["rima 1", "rima not grouped"]

    survey.accept_suggestions("hand")
    expect becomes_true(2s, () => tab.texts(tahitian_hands) == ["rima 1"])
    expect tab.has_text(css("hgroup"), "Related words for 5 of 8 meanings")
    expect survey.board("hand").size == 7
    expect survey.open("results").texts(css(".stats dd"))[2] == "71"
  })
}

test "a withdrawn word leaves every screen that's open, and stays gone after a restart"
    with test_tabs {
  play(() => {
    (survey, hemi) = three_languages()
    tab = survey.open("results")
    pair_tab = survey.open("results/{survey.language("Samoan").id}/{hemi.language_id}")
    hemi.withdraw("wai")
    expect shows(tab, "3 of 3", "1 of 2", "1 of 2")
    expect becomes_true(2s, () => not pair_tab.is_visible("wai"))

    hemi.withdraw("ringa")  // Its synonym still counts.
    hemi.delete("marama")
    expect shows(tab, "3 of 3", "1 of 1", "1 of 1")
    kill()
    start([])
    expect shows(survey.open("results"), "3 of 3", "1 of 1", "1 of 1")
  })
}

test "the results leave out a meaning that's set aside, and a removed speaker" with test_tabs {
  play(() => {
    (survey, _) = three_languages()
    survey.set_aside("moon", true)
    expect shows(survey.open("results"), "2 of 2", "2 of 2", "2 of 2")
    survey.set_removed("hemi", "Māori", true)
    expect survey.open("results").count(css(".tile", text: "Not compared")) == 4
  })
}
