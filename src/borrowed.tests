// Words that the linguist has put in "Borrowed".
import test_tabs { css }
import server/scenarios { kill, start }
import ./forms
import ./groups
import ./main { play }
import ./results
import ./scenes { Survey, load_example, move_chosen, moving, tray }

with scenarios

// Both of Tahitian's words for water are borrowed.
fn borrowed_water() -> Survey {
  survey = load_example()
  survey.move("water", ["vai", "pape"], :borrowed, language: "Tahitian")
  survey
}

fn totals(survey: Survey) -> Text {
  overview = survey.lena.send(Server.results.overview(survey.id))
  "{overview.words} shared, {overview.waiting} not grouped, {overview.borrowed} borrowed"
}

test "a borrowed word is shown and counted, but not compared" with test_tabs {
  play(() => {
    survey = load_example()
    tab = survey.open_board("water")
    expect survey.score("Tongan", "Tahitian") == "5 of 8"
    tab.click("Move Tahitian vai")
    tab.click("To Borrowed")
    expect survey.score("Tongan", "Tahitian") == "4 of 8"
    tab.click("Choose Tahitian pape")
    move_chosen(tab, "Borrowed")
    expect survey.score("Tongan", "Tahitian") == "4 of 7"
    expect tray(tab, "Borrowed") == ["pape", "vai"]
    expect tray(tab, "Not grouped").is_empty()
    expect tab.count(css("nav a[aria-current]", text: "water")) == 1
    expect tab.count(css("nav a[aria-current] .badge")) == 0

    tab.click("Results")
    expect tab.texts(css(".stats dd"))[2..] == ["70", "8", "2"]
    (tongan, tahitian) = (survey.language("Tongan"), survey.language("Tahitian"))
    tab.visit("/lists/{survey.id}/results/{tongan.id}/{tahitian.id}")
    expect tab.texts(css("tbody tr:first-child small")) == ["borrowed", "borrowed"]
    expect tab.texts(css("td .badge"))[0] == "Not compared"
  })
}

test "a borrowed word isn't asked for again, but a fellow speaker's word would add comparisons" {
  play(() => {
    survey = borrowed_water()
    expect survey.lena.send(Server.results.widest_gaps(survey.id)).all(gap => gap.gloss != "water")
    teva = survey.invite("teva", "Tahitian")
    blanks = teva.client.send(Server.forms.blanks_left(teva.language_id))
    expect blanks.first_where(it => it.gloss == "water") is some(blank)
      and blank.partners.size == 5
      and blank.is_given
  })
}

test "the mark lasts through a new note and a restart, but not a new spelling or a withdrawal" {
  play(() => {
    survey = borrowed_water()
    tahitian = survey.lena_in("Tahitian")
    tahitian.respell("pape", "pape", note: "Once a taboo's stand-in")
    kill()
    start([])
    expect totals(survey) == "70 shared, 8 not grouped, 2 borrowed"
    tahitian.respell("pape", "papē")
    tahitian.withdraw("vai")
    tahitian.share("vai")
    expect totals(survey) == "70 shared, 10 not grouped, 0 borrowed"
  })
}

test "a removed speaker's word keeps the mark, even if its meaning is regrouped" {
  play(() => {
    survey = borrowed_water()
    survey.set_removed("lena", "Tahitian", true)
    expect totals(survey).ends_with(" 0 borrowed")
    survey.group("water", ["wai"])
    survey.set_removed("lena", "Tahitian", false)
    expect totals(survey) == "70 shared, 8 not grouped, 2 borrowed"
  })
}

test "a speaker can't mark even their own word as borrowed" {
  play(() => {
    survey = load_example()
    teva = survey.invite("teva", "Tahitian")
    teva.give("canoe", "poti")
    step = moving(survey.seen("canoe", ["poti"]), :borrowed)
    expect teva.client.send(Server.groups.place(step, survey.sight("canoe"))) fails e
      and e.kind is :not_found
    expect totals(survey) == "71 shared, 9 not grouped, 0 borrowed"
  })
}
