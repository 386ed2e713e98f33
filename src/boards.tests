// Moving a board's words by their menus and their ticks. dragging.tests drags them.
import test_tabs { css }
import server/scenarios
import ./main { play }
import ./scenes { load_example, move_chosen, tray, two_waters }

with scenarios, test_tabs

test "the linguist groups one meaning's words, and goes on to the next" {
  play(() => {
    (survey, ana, hemi) = two_waters()
    hemi.give("water", "honu")
    ana.give("hand", "nima", is_shared: false)
    ana.give("fire", "afi")
    tab = survey.open("groups")
    expect tab.is_visible("4 words to group")
    tab.click("Begin with “water”")
    tab.click("Choose all in Not grouped")
    move_chosen(tab, "New group")
    tab.click("Move Māori honu")
    tab.click("To New group")
    expect tray(tab, "Group 1") == ["wai", "vai"] and tray(tab, "Group 2") == ["honu"]

    tab.click("Move Tongan vai")
    tab.click("To Not grouped")
    tab.click("Move Māori wai")
    tab.click("To Group 2")
    expect tray(tab, "Not grouped") == ["vai"] and tray(tab, "Group 2") == ["honu", "wai"]
    tab.click("Next: fire")
    expect tab.is_visible("Tongan · ana")
  })
}

test "on a phone, the linguist ticks two words and moves them to a group" {
  play(() => {
    survey = load_example()
    pairs = [("Samoan", "Māori"), ("Māori", "Hawaiian"), ("Fijian", "Māori")]
    expect pairs.map(((a, b)) => survey.score(a, b)) == ["8 of 10", "8 of 9", "4 of 9"]
    tab = survey.open_board("star")
    tab.resize(390, 800)
    for name in ["Hawaiian hōkū", "Fijian kalokalo", "Māori whetū", "Fijian kalokalo"] {
      tab.tap("Choose {name}")
    }

    expect tab.is_visible("2 words chosen") and not tab.overflows_horizontally(css("html"))
    tab.tap("Move to…")
    tab.tap("To Group 2")
    expect tray(tab, "Group 2") == ["hōkū", "whetū", "fetū", "fetuʻu"]
    expect tab.count(css(":checked")) == 0
    expect pairs.map(((a, b)) => survey.score(a, b)) == ["9 of 11", "9 of 10", "4 of 10"]
    expect survey.open("groups").is_visible("6 words to group")
  })
}

test "a whole tray is moved with just a keyboard" {
  play(() => {
    tab = load_example().open_board("head")
    tab.press_in("Choose all in Group 2", "space")
    expect tab.is_visible("3 words chosen")
    for key in ["enter", "down", "enter"] { tab.press(key) }
    expect tray(tab, "Group 1").size == 6 and not tab.is_visible("Group 2")
    expect tab.is_focused(css("#chosen"))

    tab.press_in("Choose Māori upoko", "space")
    expect tab.is_visible("1 word chosen")
    tab.press_in("Clear", "enter")
    expect tab.count(css(":checked")) == 0
  })
}

test "a ticked word that's moved by itself is no longer ticked" {
  play(() => {
    tab = load_example().open_board("head")
    tab.click("Choose all in Group 2")
    tab.click("Move Hawaiian poʻo")
    tab.click("To Not grouped")
    move_chosen(tab, "Group 1")
    expect tray(tab, "Not grouped") == ["poʻo"] and tray(tab, "Group 1").size == 5
  })
}

test "Next goes round to the top of the list, until no other meaning has a word that waits" {
  play(() => {
    tab = load_example().open_board("star")
    tab.click("Next: house")
    expect tab.is_visible("Words for “house”") and tab.is_visible("Next: star")
    for label in ["Accept for hale", "Move Fijian vale", "To Borrowed", "Next: star"] {
      tab.click(label)
    }

    expect tab.is_visible("Words for “star”") and not tab.has_text(css("main"), "Next")
    tab.click("Results")
    expect tab.texts(css(".stats dd"))[2..] == ["70", "2", "1"]
  })
}
