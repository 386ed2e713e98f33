import test_tabs { css }
import server/scenarios { wait }
import ./main { play }
import ./scenes { start_survey }

with scenarios

test "a speaker chooses whether to share each word, and Enter doesn't share it" with test_tabs {
  play(() => {
    ana = start_survey().invite("ana", "Tongan")
    tab = ana.open_form()
    tab.type("Your word for water", "vai")
    tab.type("Note on water", "Fresh water")
    tab.click("Share: water")
    expect tab.is_focused("Your word for hand")
    tab.type("Your word for hand", "nima")
    tab.click("Keep private: hand")
    expect tab.texts(css(".blank h2")) == ["fire"]
    tab.type("Your word for fire", "afi")
    tab.press("enter")

    expect tab.is_visible("There's nothing left to fill in.")
    expect ana.words().map(it => it.is_shared) == [true, false, false]
    expect ana.word("vai").details.note == "Fresh water"
  })
}

test "the letter buttons type what a keyboard lacks" with test_tabs {
  play(() => {
    tab = start_survey().invite("ana", "Tongan").open_form()
    tab.type("Your word for fire", "la")
    tab.click("Type ʻ for fire")
    tab.click("Type ā for fire")
    expect tab.value("Your word for fire") == "laʻā"
  })
}

test "a word is saved once, whatever the network does" with test_tabs {
  play(() => {
    ana = start_survey().invite("ana", "Tongan")
    tab = ana.open_form()
    tab.type("Your word for water", "vai")
    tab.set_network(each(:lost_request(1), :lost_reply(1), :repeat(5s)))
    tab.click("Share: water")
    wait(45s)
    expect ana.words().size == 1 and tab.texts(css(".blank h2")) == ["hand", "fire"]
    expect not tab.has_text(css("body"), "already given")
  })
}
