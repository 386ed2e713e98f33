import test_tabs { css }
import server/scenarios { kill, start }
import ./main { play }
import ./scenes { load_example, start_survey }
import ./results

with scenarios

const example_lines = "f wh h\nl r\nt k ʻ\nv w"

fn numbered_lines(count: Int) -> Text { List.filled_by(count, i => "a{i} b{i}").join("\n") }

test "a list begins with no sound matches" {
  play(() => { expect start_survey().matches() == "" })
}

test "the linguist changes her sound matches, and is told what's wrong with them" with test_tabs {
  play(() => {
    survey = load_example()
    before = survey.lena.send(Server.results.overview(survey.id))
    tab = survey.open_board("house")
    tab.click("Sound matches")
    expect tab.value("Sounds that correspond") == example_lines
    tab.type("Sounds that correspond", "f v\n\nng")
    tab.click("Save")
    expect tab.has_text(css("dialog"), "Line 3: a line needs 2 to 10 sounds")

    tab.type("Sounds that correspond", "  F   v \n \nng\tŋ n\n")
    tab.click("Save")
    expect not tab.is_visible(css("dialog"))
    kill()
    start([])
    expect survey.matches() == "F v\nng ŋ n"
    expect survey.lena.send(Server.results.overview(survey.id)) == before
  })
}

test "sound matches that break a rule are refused, and the old ones stay" {
  play(() => {
    survey = load_example()
    refused: List<(Text, Text)> = [
      ("f h\ns H", "Line 2: “H” is the same as a sound that's already on line 1."),
      ("a ā", "Line 1: “ā” is the same as a sound that's already on line 1."),
      ("\nʻ k\n’ q", "Line 3: “’” is the same as a sound that's already on line 2."),
      ("f", "Line 1: a line needs 2 to 10 sounds, with spaces between."),
      ("a b c d e f g h i j k", "Line 1: a line needs 2 to 10 sounds, with spaces between."),
      ("f whwhw", "Line 1: a sound can have up to 4 characters."),
      ("a \u{304}", "Line 1: a macron alone isn't a sound."),
      (numbered_lines(41), "Line 41: a list can have up to 40 lines."),
    ]
    for (lines, reason) in refused {
      expect survey.set_matches(lines) fails e and e.message == reason
      expect survey.matches() == example_lines
    }
  })
}

test "sound matches may reach each limit" {
  expect parse("\r\n{numbered_lines(40)}\r\n\r\n").lines.size == 40
  expect parse("a b c d e f g h i j").lines[0].size == 10
  expect parse("a\u{304}e\u{304}ŋʻ whwh").lines == [["āēŋʻ", "whwh"]]
}

test "matches that were typed on an old screen don't replace newer ones" {
  play(() => {
    survey = load_example()
    change = Edit.of(MatchDetails { lines: example_lines }, MatchDetails { lines: "p b" })
    survey.set_matches("s h")
    expect survey.lena.send(Server.matches.update(survey.id, change)) fails e
      and e.code == "changed_elsewhere"
  })
}
