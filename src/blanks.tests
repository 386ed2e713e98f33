import test_tabs { css }
import server/scenarios { becomes_true }
import ./main { play }
import ./scenes { Islander, Survey, load_example, start_survey }
import ./forms

with scenarios

// Tongan and Samoan have grouped words for "moon", Tongan has two for "hand", and their words for
// "fire" aren't grouped. Ana's word for "water" is unshared. Returns the survey, and Ana.
fn uneven_survey() -> (Survey, Islander) {
  survey = start_survey("sun\nwater\nfire\nhand\nmoon")
  (ana, sina) = (survey.invite("ana", "Tongan"), survey.invite("sina", "Samoan"))
  ana.give_all([("moon", "māhina"), ("hand", "nima"), ("hand", "toʻukupu"), ("fire", "afi")])
  ana.give("water", "vai", is_shared: false)
  sina.give_all([("moon", "māsina"), ("fire", "afi")])
  survey.group("moon", ["māhina", "māsina"])
  survey.group("hand", ["nima", "toʻukupu"])
  (survey, ana)
}

test "a form puts first the blanks that add the most, and follows a withdrawal" with test_tabs {
  play(() => {
    (survey, ana) = uneven_survey()
    tab = survey.invite("hemi", "Māori").open_form()
    expect tab.texts(css(".blank h2")) == ["moon", "hand", "fire", "sun", "water"]
    expect tab.texts(css(".gain"))[..3] == [
      "+2 comparisons with Tongan, Samoan",
      "+1 comparison with Tongan",
      "Nothing to compare it with yet.",
    ]

    tab.type("Your word for hand", "ringa")
    ana.withdraw_all()
    expect becomes_true(
      2s,
      () => tab.texts(css(".blank h2")) == ["moon", "fire", "sun", "water", "hand"],
    )
    expect tab.texts(css(".gain"))[0] == "+1 comparison with Samoan"
    expect tab.value("Your word for hand") == "ringa"
  })
}

test "what a fellow speaker has covered comes last, and what's set aside isn't asked" {
  play(() => {
    (survey, _) = uneven_survey()
    survey.set_aside("sun", true)
    tavita = survey.invite("tavita", "Samoan")
    left = tavita.client.send(Server.forms.blanks_left(tavita.language_id))
    expect left.map(blank => "{blank.gloss} {blank.partners.size}")
      == ["hand 1", "water 0", "fire 0", "moon 0"]
  })
}

test "the results name the missing words that would add the most" with test_tabs {
  play(() => {
    (survey, _) = uneven_survey()
    survey.invite("hemi", "Māori").give("hand", "ringa")
    tab = survey.open("results")
    expect tab.texts(css(".gap > span"))
      == ["moon in Māori", "+2 comparisons", "hand in Samoan", "+1 comparison"]
  })
}

test "what to ask next has the six widest gaps, in order" with test_tabs {
  play(() => {
    tab = load_example().open("results")
    expect tab.texts(css(".gap > span:first-child")) == [
      "fire in Tahitian", "fish in Hawaiian", "sky in Fijian", "sky in Tahitian",
      "star in Tahitian", "rain in Samoan",
    ]
    expect tab.texts(css(".gap .badge")) == [5, 5, 4, 4, 3, 2].map(it => "+{it} comparisons")
  })
}
