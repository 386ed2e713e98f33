// Where things are on the page, as Chromium lays it out.
import random
import test_tabs { BoundingBox, BrowserTab, css }
import server/scenarios { becomes_true }
import ./account { joined }
import ./example
import ./languages { LanguageDetails }
import ./main { play }
import ./scenes { load_example, start_survey }

with scenarios, test_tabs

// Across, this is to the nearest pixel, since the browser scrolls by whole ones.
fn is_inside(inner: BoundingBox, outer: BoundingBox) -> Bool {
  outer.x.round() <= inner.x.round()
    and (inner.x + inner.width).round() <= (outer.x + outer.width).round()
    and outer.y <= inner.y
    and inner.y + inner.height <= outer.y + outer.height
}

test "the top bar fits at every width, even with the most links and a long name" {
  set_time_limit(2m)
  play(() => {
    linguist = joined("w".repeat(60))
    list_id = linguist.send(Server.example.load())
    for address in ["/lists/{list_id}/languages", "/"] {
      tab = linguist.open_tab(address)
      for width in [320, 390, 768, 769, 800, 900, 1024, 1151, 1152, 1280, 1920] {
        tab.resize(width, 700)
        bar = tab.bounding_box(css(".shell > header"))
        expect bar.width <= F64(width) and not tab.overflows_horizontally(css("html"))

        // On a phone, the links are at the bottom.
        links = if width > 768 { ", .shell > header nav a" } else { "" }
        parts = tab.bounding_boxes(css(".brand, .account-links > * {links}"))
        expect parts.size >= 3 and parts.all(part => is_inside(part, bar))
        for i in 1..parts.size { expect not parts[i - 1].overlaps(parts[i]) }
      }
    }
  })
}

test "the cards of what to ask next are equally tall" {
  play(() => {
    cards = load_example().open("results").bounding_boxes(css(".gap"))
    expect cards.size == 6 and cards.all(card => card.height == cards[0].height)
  })
}

fn strip_shows(tab: BrowserTab, gloss: Str) -> Bool {
  link = css(".side-list [aria-current]")
  becomes_true(2s, () => {
    tab.has_text(link, gloss)
      and is_inside(tab.bounding_box(link), tab.bounding_box(css(".side-list nav")))
  })
}

test "on a phone, the strip of meanings shows the one that's open" {
  play(() => {
    survey = load_example()
    tab = survey.open_board("water")
    tab.resize(390, 800)
    tab.tap("Next: house")
    expect strip_shows(tab, "house") and not tab.overflows_horizontally(css("html"))
    tab.back()
    expect strip_shows(tab, "water")
    tab.visit("/lists/{survey.id}/groups/{survey.meaning_id("star")}")
    expect strip_shows(tab, "star")

    tab.resize(844, 390)
    tab.resize(390, 844)
    expect strip_shows(tab, "star")

    // A meaning joins the strip with its first shared word.
    tab.visit("/lists/{survey.id}/groups/{survey.meaning_id("canoe")}")
    survey.lena_in("Tongan").give("canoe", "vaka")
    expect strip_shows(tab, "canoe")
  })
}

// Checks that the table of results has these languages' names, each whole in both its headings.
fn expect_whole_names(tab: BrowserTab, names: List<Text>) {
  for (cell, name) in [("thead th:not(:first-child)", "> *"), ("tbody td:first-child", "strong")] {
    (cells, labels) = (css(".matrix {cell}"), css(".matrix {cell} {name}"))
    expect tab.texts(labels) == names
    expect not tab.overflows_horizontally(cells) and not tab.overflows_horizontally(labels)
    boxes = tab.bounding_boxes(cells)
    for i, box in tab.bounding_boxes(labels) { expect is_inside(box, boxes[i]) }
  }

  // The rows' names stay in view as it scrolls sideways, so they have to leave room for a score.
  (table, score) =
    (tab.bounding_box(css(".matrix")), tab.bounding_box(css(".matrix th:nth-child(2)")))
  expect is_inside(score, table) and not tab.overflows_horizontally(css("html"))

  // No score shows to their left.
  expect tab.bounding_box(css(".matrix th:first-child")).x == table.x
}

test "the table of results shows each language's whole name" {
  set_time_limit(2m)
  play(() => {
    survey = load_example()
    added: List<Text> = [
      "Cook Islands Māori (Rarotonga)", "Cook Islands Māori (Aitutaki)",
      "Cook Islands Māori (Mangaia)", "Kapingamarangi", "W".repeat(40),
    ]
    for name in added { _ = survey.add_language(name) }
    tab = survey.open("results")
    for width in [390, 1200, 1920] {
      tab.resize(width, 800)
      expect_whole_names(
        tab,
        ["Fijian", "Tongan", "Samoan", "Tahitian", "Māori", "Hawaiian"] + added,
      )
    }
  })
}

// Half have all 40 characters. The number at the end keeps them apart.
fn drawn_name(number: Int) -> Text {
  var rng = random.new(u64(number))
  pieces: List<Text> = ["W", "W", "m", "Ā", "i", "ʻ", "島", "a b", "-"]
  size = if number % 2 == 0 { 38 } else { 1 + rng.below(38) }
  letters = List.filled_by(size, _ => pieces[rng.below(pieces.size)]).join("")
  "{letters.first_chars(size)}{number.zero_pad(2)}"
}

test "any names are whole in the table, for any number of languages and on any screen" {
  set_time_limit(8m)
  play(() => {
    survey = start_survey()
    names = ["W".repeat(40)] + List.filled_by(each(1, 8, 59), number => drawn_name(number))
    for name in names {
      _ = survey.lena.send(Server.languages.add(survey.id, LanguageDetails { name, place: name }))
    }

    tab = survey.open("results")
    for width in [320, 390, 768, 769, 1200, 1920] {
      tab.resize(width, 800)
      expect_whole_names(tab, names)
    }

    tab.resize(390, 800)
    tab.click(css(".tile[href$='{survey.language(names[0]).id}/{survey.language(names[1]).id}']"))
    expect tab.has_text(css("h1"), names[0]) and not tab.overflows_horizontally(css("h1"))
  })
}
