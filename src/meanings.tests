import test_tabs { css }
import server/scenarios
import ./main { play }
import ./scenes { Survey, load_example, start_survey }

test "the linguist adds meanings, edits one and sets one aside" with scenarios, test_tabs {
  play(() => {
    tab = start_survey("").open("meanings")
    tab.click("Add meanings")
    tab.type("One on each line", "water; to drink\nhnad\nWater\nfire")
    tab.click("Add")
    expect tab.is_visible("Added 3 meanings")

    tab.click("Edit hnad")
    tab.type("Wording", "FIRE")
    tab.click("Save")
    expect tab.is_visible("The list already has that meaning.")
    tab.type("Wording", "hand")
    tab.click("Save")
    expect tab.texts(css("td strong")) == ["water", "hand", "fire"]

    tab.click("Set aside fire")
    expect tab.is_visible("Speakers are asked for 2 meanings.")
    tab.click("Bring back fire")
    expect tab.is_visible("Speakers are asked for 3 meanings.")
  })
}

test "Swadesh's list adds just the meanings that are missing" with scenarios, test_tabs {
  play(() => {
    tab = start_survey("water\ncanoe").open("meanings")
    tab.click("Add meanings")
    tab.click("Insert Swadesh's 100 basic meanings")
    tab.click("Add")
    expect tab.is_visible("Speakers are asked for 101 meanings.")
  })
}

test "lines that would take a list over its limit add nothing" with scenarios {
  play(() => {
    survey = start_survey(List.filled_by(999, i => "meaning {i}").join("\n"))
    expect survey.add_meanings("sun\nmoon") fails e
      and e.message == "A list can have up to 1,000 meanings."
    expect survey.add_meanings("sun") == 1
  })
}

fn listed(survey: Survey) -> List<ListedMeaning> {
  survey.lena.send(Server.meanings.all(survey.id))
}

test "a hint follows a semicolon or a tab, and needs a wording before it" with scenarios {
  play(() => {
    survey = start_survey(" water ; to drink; not salt \r\n\nhand\tarm; too")
    expect listed(survey).map(it => MeaningDetails { gloss: it.gloss, hint: it.hint }) == [
      MeaningDetails { gloss: "water", hint: "to drink; not salt" },
      MeaningDetails { gloss: "hand", hint: "arm; too" },
    ]

    expect survey.add_meanings("water\n\n; only a hint") fails e
      and e.message.starts_with("Line 3 needs")
  })
}

test "lines that differ only in their hints are refused, and stay as they were typed"
    with scenarios, test_tabs {
  play(() => {
    survey = load_example()
    tab = survey.open("meanings")
    lines = "bird\n\nwe; including you\nWe; not including you"
    tab.click("Add meanings")
    tab.type("One on each line", lines)
    tab.click("Add")
    expect listed(survey).size == 14 and tab.value("One on each line") == lines
    expect tab.is_visible(
      "Line 4 repeats “We” with a different hint. The difference belongs in the wording."
    )

    tab.type("One on each line", "bird\n\nwe (including you)\nwe (not including you)")
    tab.click("Add")
    expect tab.is_visible("Added 3 meanings")
  })
}

test "a repeated line is skipped only if it has no hint, or the same one" with scenarios {
  play(() => {
    survey = load_example()
    expect survey.add_meanings("water; fresh\ndog") fails e
      and e.message.starts_with("Line 1 repeats “water”")
    expect survey.add_meanings("Water\nbark; of a tree\nbark; of a tree\nbark") == 1
    expect listed(survey)[14..].map(it => "{it.gloss}; {it.hint}") == ["bark; of a tree"]
    expect survey.add_meanings("\ndog\nbark\tOf a tree") fails e
      and e.message.starts_with("Line 3 repeats “bark”")
  })
}

test "a line for a meaning that's set aside is refused" with scenarios {
  play(() => {
    survey = load_example()
    survey.set_aside("sky", true)
    expect survey.add_meanings("dog\nsky") fails e
      and e.message == "Line 2 has “sky”, which is set aside. You can bring it back from the list."
    expect listed(survey).size == 14
  })
}

test "Swadesh's list adds 89 meanings to the example" with scenarios, test_tabs {
  play(() => {
    tab = load_example().open("meanings")
    for label in ["Add meanings", "Insert Swadesh's 100 basic meanings", "Add"] { tab.click(label) }
    expect tab.is_visible("Added 89 meanings")
  })
}

// The list begins with "water; fresh" and "hand", and with "sky" set aside.
table Wording  | typed: Str {
  water        | "water"
  hand         | "HAND"
  sky          | "Sky"
  bark         | "bark"
  capital_bark | "Bark"
}

table Remark    | hint: Str {
  nothing       | ""
  fresh         | "fresh"
  capital_fresh | "Fresh"
}

// A line that's none is blank.
type Lines = List<(Wording, Remark)?> where it.size <= 5

// The list after these lines, or else how their refusal begins. This is written from NOTES.md.
fn expected_after(lines: Lines) -> (List<(Text, Text)>, Text?) {
  before: List<(Text, Text)> = [("water", "fresh"), ("hand", ""), ("sky", "")]
  var after = copy before
  for index, line in lines {
    (wording, remark) = line else continue
    same = after.first_where(it => it.0.equals_no_case_ascii(wording.typed))
    if same is none {
      after.push((wording.typed, remark.hint))
    } else if wording is :sky {
      return (before, "Line {index + 1} has “Sky”, which is set aside.")
    } else if remark is not :nothing and same?.1 != remark.hint {
      return (before, "Line {index + 1} repeats “{wording.typed}”")
    }
  }

  (after, if after == before { "Enter a meaning that isn't on the list" } else { none })
}

test "each line is added, skipped or refused as NOTES.md says" (lines: Lines) with scenarios {
  play(() => {
    survey = start_survey("water; fresh\nhand\nsky")
    survey.set_aside("sky", true)
    typed = lines.map(line => line.map(it => "{it.0.typed}; {it.1.hint}") else "").join("\n")
    (meanings, refusal) = expected_after(lines)
    if refusal is some(start) {
      expect survey.add_meanings(typed) fails e and e.message.starts_with(start)
    } else {
      expect survey.add_meanings(typed) == meanings.size - 3
    }

    expect listed(survey).map(it => (Text(it.gloss), Text(it.hint))) == meanings
  })
}
