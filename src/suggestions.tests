import test_tabs { BrowserTab, css }
import server/scenarios { becomes_true, wait }
import ./boards
import ./groups
import ./main { play }
import ./scenes { Survey, load_example }
import ./side_list

with scenarios

// Each of a meaning's suggestions, as in "whetū joins fetū".
fn suggested(survey: Survey, gloss: Str) -> List<Text> {
  survey.suggestions(gloss).map(move => {
    spellings = move.words.map(word => word.spelling).join(" ")
    if move.placement is :beside(it) { "{spellings} joins {it.spelling}" } else { spellings }
  })
}

// The meanings that have suggestions, and how many.
fn flagged(survey: Survey) -> List<Text> {
  meanings = survey.lena.send(Server.side_list.all(survey.id))
  meanings.filter(it => it.suggestions > 0).map(it => "{it.gloss} {it.suggestions}")
}

test "the example has two suggestions, which count once they're accepted" {
  play(() => {
    survey = load_example()
    expect flagged(survey) == ["house 1", "star 1"]
    expect suggested(survey, "house") == ["hale whare fale fare fale"]
    expect suggested(survey, "star") == ["whetū joins fetū"]
    expect survey.score("Samoan", "Māori") == "8 of 10"
    for gloss in ["house", "star"] { survey.accept_suggestions(gloss) }
    expect survey.score("Samoan", "Māori") == "10 of 12" and flagged(survey) == []
    expect survey.score("Fijian", "Samoan") == "5 of 10"
  })
}

test "with no sound matches, only words that are spelled the same are suggested" {
  play(() => {
    survey = load_example()
    survey.set_matches("")
    expect flagged(survey) == ["house 1"] and suggested(survey, "house") == ["fale fale"]
  })
}

test "a word that was borrowed is suggested again once it has been withdrawn and shared" {
  play(() => {
    survey = load_example()
    tahitian = survey.lena_in("Tahitian")
    survey.move("water", ["vai", "pape"], :borrowed, language: "Tahitian")
    expect suggested(survey, "water") == []
    tahitian.respell("pape", "papē")
    tahitian.withdraw("vai")
    tahitian.share("vai")
    expect suggested(survey, "water") == ["vai joins wai"]
  })
}

test "a word gets no suggestion if it's alike to a loan that she can see, or to two groups" {
  play(() => {
    survey = load_example()
    survey.invite("teva", "Tahitian").give("star", "fetu")
    expect suggested(survey, "star") == ["whetū fetu joins fetū"]
    survey.group("star", ["fetu"])
    expect suggested(survey, "star") == []
    survey.move("star", ["fetu"], :borrowed)
    expect suggested(survey, "star") == [] and flagged(survey) == ["house 1"]

    survey.set_removed("teva", "Tahitian", true)
    expect suggested(survey, "star") == ["whetū joins fetū"]
    expect flagged(survey) == ["house 1", "star 1"]
    survey.accept_suggestions("star")
    survey.set_removed("teva", "Tahitian", false)
    expect survey.seen("star", ["fetu"])[0].is_borrowed
  })
}

test "neither an unshared word nor a removed speaker's leads to a suggestion" {
  play(() => {
    survey = load_example()
    teva = survey.invite("teva", "Tahitian")
    teva.give("star", "hoku")
    survey.group("star", ["hoku"])
    teva.give("house", "vare")
    survey.set_removed("teva", "Tahitian", true)
    survey.lena_in("Tahitian").give("star", "fotu", is_shared: false)
    expect suggested(survey, "star") == ["whetū joins fetū"]
    expect flagged(survey) == ["house 1", "star 1"]
  })
}

test "a speaker can't see or accept a suggestion" {
  play(() => {
    survey = load_example()
    teva = survey.invite("teva", "Tahitian").client
    expect teva.send(Server.boards.of_meaning(survey.meaning_id("star"))) fails e
      and e.kind is :forbidden
    expect teva.send(Server.groups.place(survey.suggestions("star"), survey.sight("star"))) fails e
      and e.kind is :not_found
    expect flagged(survey) == ["house 1", "star 1"]
  })
}

fn shows(tab: BrowserTab, suggestions: List<Text>) -> Bool {
  becomes_true(3s, () => tab.texts(css(".suggestion p")) == suggestions)
}

fn marked_meanings(tab: BrowserTab) -> List<Text> { tab.texts(css("a:has(.suggested) .gloss")) }

test "the board and the side list keep up as words and sound matches change" with test_tabs {
  play(() => {
    survey = load_example()
    tab = survey.open_board("star")
    expect marked_meanings(tab) == ["house", "star"]
    expect shows(tab, ["whetū (Māori) → Group 2, like fetū (Samoan)"])
    tab.click("Sound matches")
    tab.type("Sounds that correspond", "f h\ne o\nt k")
    tab.click("Save")
    expect shows(tab, ["hōkū (Hawaiian) → Group 2, like fetū (Samoan)"])
    survey.lena_in("Tahitian").give("star", "whetu")
    expect shows(tab, [
      "hōkū (Hawaiian) → Group 2, like fetū (Samoan)",
      "whetū (Māori), whetu (Tahitian) → a new group",
    ])

    tab.press_in("Accept for whetū", "enter")
    expect survey.groups("star") == ["kalokalo", "fetū fetuʻu", "whetū whetu"]
    tab.click("Accept for hōkū")
    expect shows(tab, []) and marked_meanings(tab) == ["house"]
  })
}

test "accepting all makes separate groups, of just the words that she was shown" with test_tabs {
  play(() => {
    survey = load_example()
    for (language, spelling) in [
      ("Tongan", "vaka"), ("Samoan", "va'a"), ("Māori", "Waka"), ("Tahitian", "pahī"),
      ("Māori", "pahi"),
    ] {
      survey.lena_in(language).give("canoe", spelling)
    }

    tab = survey.open_board("canoe")
    expect shows(tab, [
      "Waka (Māori), va'a (Samoan), vaka (Tongan) → a new group",
      "pahi (Māori), pahī (Tahitian) → a new group",
    ])
    tab.set_network(:late_request(3s))
    tab.click("Accept all")
    survey.lena_in("Hawaiian").give("canoe", "waʻa")
    expect survey.groups("canoe") == []
    wait(20s)
    expect survey.groups("canoe") == ["Waka va'a vaka", "pahi pahī"]
    expect shows(tab, ["waʻa (Hawaiian) → Group 1, like Waka (Māori)"])
    expect survey.score("Tongan", "Tahitian") == "5 of 9"
    expect survey.score("Tahitian", "Māori") == "7 of 9"
  })
}

test "no suggestion can be accepted until her last step has been answered" with test_tabs {
  play(() => {
    tab = load_example().open_board("house")
    tab.set_network(:late_request(3s))
    for label in ["Move Fijian vale", "To Borrowed"] { tab.click(label) }
    expect tab.is_disabled("Accept for hale") and tab.texts(css(".moving .word")) == ["vale"]
    wait(20s)
    expect not tab.is_disabled("Accept for hale") and tab.count(css(".moving")) == 0
  })
}
