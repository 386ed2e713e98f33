import test_tabs { css }
import server/scenarios { wait }
import ./main { play }
import ./scenes { load_example, start_survey }

with scenarios

test "a speaker chooses whether to share each word, and Enter doesn't share it" with test_tabs {
  play(() => {
    ana = start_survey().invite("ana", "Tongan")
    tab = ana.open_form()
    tab.type("Your word for water", "vai")
    tab.type("Note on water", "Fresh water")
    tab.click("Share: water")
    expect tab.is_focused("Your word for hand")
    tab.type("Your word for hand", "nima")
    tab.click("Keep private: hand")
    expect tab.texts(css(".blank h2")) == ["fire"]
    tab.type("Your word for fire", "afi")
    tab.press("enter")

    expect tab.is_visible("There's nothing left to fill in.")
    expect ana.words().map(it => it.is_shared) == [true, false, false]
    expect ana.word("vai").details.note == "Fresh water"
  })
}

test "a form shows ten blanks, and then ten more" with test_tabs {
  play(() => {
    survey = load_example()
    linguist = survey.open("meanings")
    for label in ["Add meanings", "Insert Swadesh's 100 basic meanings", "Add"] {
      linguist.click(label)
    }

    tab = survey.lena_in("Tahitian").open_form()
    expect tab.is_visible("To fill in (94)")
    expect tab.texts(css(".blank h2")).join(" ") == "fire sky star rain canoe I you we this that"
    tab.click("Show more meanings")
    expect tab.count(css(".blank")) == 20
  })
}

test "a blank that's being filled in stays when someone else's word outranks it" with test_tabs {
  play(() => {
    survey = start_survey(List.filled_by(12, i => "meaning {i + 1}").join("\n"))
    (ana, hemi) = (survey.invite("ana", "Tongan"), survey.invite("hemi", "Māori"))
    tab = ana.open_form()
    tab.type("Your word for meaning 10", "vai")
    hemi.give("meaning 12", "ahi")
    wait(3s)
    expect tab.texts(css(".blank h2"))[0] == "meaning 12"
    expect tab.is_visible("Share: meaning 10") and tab.is_focused("Your word for meaning 10")
    tab.click("Share: meaning 10")
    expect ana.word("vai").is_shared and tab.is_focused("Your word for meaning 9")
  })
}

type Position = Int where 0 <= it < 20

// Whatever can happen to a form while the speaker stays on it, and its blanks are still asked.
type Event =
  | type_word(Position)
  | type_note(Position)
  | another_shares(Position)
  | another_withdraws_all
  | look_at_given

type Events = List<Event> where it.size <= 8

test "what's typed on a form stays in its fields" (events: Events) with test_tabs {
  set_time_limit(2m)
  play(() => {
    survey = start_survey(List.filled_by(20, i => "meaning {i}").join("\n"))
    (ana, hemi) = (survey.invite("ana", "Tongan"), survey.invite("hemi", "Māori"))
    tab = ana.open_form()
    var typed = Map<Text, Text>()

    // It starts in the last blank that's shown, which is the likeliest to be pushed out.
    for step, event in [Event.type_note(9)] + events {
      match event {
        :type_word(at) | :type_note(at) => {
          shown = tab.texts(css(".blank h2"))
          label = if event is :type_word(_) { "Your word for" } else { "Note on" }
          field = "{label} {shown[at % shown.size]}"
          typed[field] = "typed at step {step}"
          tab.type(field, "typed at step {step}")
        }
        :another_shares(at) => hemi.give("meaning {at}", "word {step}")
        :another_withdraws_all => hemi.withdraw_all()
        :look_at_given => {
          tab.click("Given (0)")
          expect not tab.is_visible(css(".blank"))
          tab.click("To fill in (20)")
        }
      }

      wait(2s)
      for field, text in typed { expect tab.is_visible(field) and tab.value(field) == text }
    }
  })
}

test "a word is saved once, whatever the network does" with test_tabs {
  play(() => {
    ana = start_survey().invite("ana", "Tongan")
    tab = ana.open_form()
    tab.type("Your word for water", "vai")
    tab.set_network(each(:lost_request(1), :lost_reply(1), :repeat(5s)))
    tab.click("Share: water")
    wait(45s)
    expect ana.words().size == 1 and tab.texts(css(".blank h2")) == ["hand", "fire"]
    expect not tab.has_text(css("body"), "already given")
  })
}

test "a speaker shares, edits, withdraws and deletes their words" with test_tabs {
  play(() => {
    ana = start_survey().invite("ana", "Tongan")
    ana.give("hand", "nima")
    ana.give("water", "via", is_shared: false)
    tab = ana.open_form()
    expect tab.is_visible("To fill in (1)")
    tab.click("Given (2)")
    expect tab.texts(css("td .badge")) == ["Only you", "Shared"]

    tab.click("More for via")
    tab.click("Edit")
    tab.type("Spelling", "vai")
    tab.click("Save")
    tab.click("Share vai")
    tab.click("Withdraw nima")
    expect tab.texts(css("td .badge")) == ["Shared", "Only you"]

    tab.click("More for nima")
    tab.click("Add another word")
    tab.type("Your word for hand", "toʻukupu")
    tab.click("Share: hand")
    tab.click("More for nima")
    tab.click("Delete")
    tab.click("Delete it")
    expect tab.texts(css("td .word")) == ["vai", "toʻukupu"]

    tab.click("Withdraw all")
    tab.click("Withdraw them")
    expect tab.texts(css("td .badge")) == ["Only you", "Only you"]
  })
}

test "a word whose meaning is set aside can be withdrawn, but not shared until that's back"
    with test_tabs {
  play(() => {
    survey = load_example()
    survey.set_aside("hand", true)
    tab = survey.lena_in("Tahitian").open_form()
    for label in ["Given (10)", "Withdraw rima", "More for rima"] { tab.click(label) }
    expect tab.is_visible("Edit") and tab.is_visible("Delete")
    expect not tab.is_visible("Share rima") and not tab.is_visible("Add another word")
    tab.press("escape")

    survey.set_aside("hand", false)
    wait(2s)
    tab.click("Share rima")
    tab.click("Results")
    expect tab.texts(css(".stats dd"))[3] == "9" and survey.score("Samoan", "Tahitian") == "4 of 7"
  })
}

test "a word shows the wording that it was given for, if that has changed" with test_tabs {
  play(() => {
    survey = start_survey()
    ana = survey.invite("ana", "Tongan")
    ana.give("water", "vai")
    survey.reword("water", "sea water")
    tab = ana.open_form()
    tab.click("Given (1)")
    expect tab.has_text(css("tbody"), "sea water") and tab.is_visible("Given for “water”")
  })
}

test "a removed speaker finds their words on the first screen, and withdraws one" with test_tabs {
  play(() => {
    survey = start_survey()
    ana = survey.invite("ana", "Tongan")
    ana.give("water", "vai")
    survey.set_removed("ana", "Tongan", true)
    tab = ana.client.open_tab("/")
    expect not tab.is_visible("Outliers")
    tab.click("Your words in Tongan")
    tab.click("Withdraw vai")
    expect tab.is_visible("Only you") and not tab.is_visible("Share vai")
  })
}
