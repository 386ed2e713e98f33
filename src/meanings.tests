import test_tabs { css }
import server/scenarios
import ./main { play }
import ./scenes { start_survey }

expect parse_lines(" water ; to drink; not salt \r\n\nhand\tarm; too") == [
  MeaningDetails { gloss: "water", hint: "to drink; not salt" },
  MeaningDetails { gloss: "hand", hint: "arm; too" },
]

expect parse_lines("water\n\n; only a hint") fails e and e.message.starts_with("Line 3 needs")

test "the linguist adds meanings, edits one and sets one aside" with scenarios, test_tabs {
  play(() => {
    tab = start_survey("").open("meanings")
    tab.click("Add meanings")
    tab.type("One on each line", "water; to drink\nhnad\nWater\nfire")
    tab.click("Add")
    expect tab.is_visible("Added 3 meanings")

    tab.click("Edit hnad")
    tab.type("Wording", "FIRE")
    tab.click("Save")
    expect tab.is_visible("The list already has that meaning.")
    tab.type("Wording", "hand")
    tab.click("Save")
    expect tab.texts(css("td strong")) == ["water", "hand", "fire"]

    tab.click("Set aside fire")
    expect tab.is_visible("Speakers are asked for 2 meanings.")
    tab.click("Bring back fire")
    expect tab.is_visible("Speakers are asked for 3 meanings.")
  })
}

test "Swadesh's list adds just the meanings that are missing" with scenarios, test_tabs {
  play(() => {
    tab = start_survey("water\ncanoe").open("meanings")
    tab.click("Add meanings")
    tab.click("Insert Swadesh's 100 basic meanings")
    tab.click("Add")
    expect tab.is_visible("Speakers are asked for 101 meanings.")
  })
}

test "lines that would take a list over its limit add nothing" with scenarios {
  play(() => {
    survey = start_survey(List.filled_by(999, i => "meaning {i}").join("\n"))
    expect survey.lena.send(Server.meanings.add(survey.id, "sun\nmoon")) fails e
      and e.message == "A list can have up to 1,000 meanings."
    expect survey.lena.send(Server.meanings.add(survey.id, "sun")) == 1
  })
}
