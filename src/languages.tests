import test_tabs { css }
import server/scenarios
import ./main { play }
import ./scenes { start_survey }
import ./lists
import ./invitations

test "the linguist adds a language, but not twice, and renames it" with scenarios, test_tabs {
  play(() => {
    tab = start_survey().open("languages")
    for name in ["Maori", "MAORI"] {
      tab.click("Add a language")
      tab.type("Name", name)
      tab.click("Add")
    }

    expect tab.is_visible("The list already has that language.")
    tab.click("Cancel")
    tab.click("More for Maori")
    tab.click("Edit")
    tab.type("Name", "Māori")
    tab.click("Save")
    expect tab.texts(css("article h2")) == ["Māori"]
  })
}

test "a removed speaker is shut out until the linguist lets them back in"
    with scenarios, test_tabs {
  play(() => {
    survey = start_survey()
    ana = survey.invite("ana", "Tongan").client
    old_code = survey.language("Tongan").invitation
    tab = survey.open("languages")
    tab.click("Remove ana")
    tab.click("Remove them")

    expect ana.send(Server.lists.summary(survey.id)) fails e and e.kind is :not_found
    expect ana.send(Server.invitations.accept(old_code)) fails e and e.kind is :not_found
    expect ana.send(Server.invitations.accept(survey.language("Tongan").invitation)) fails e
      and e.message.starts_with("You were removed")

    tab.click("Let ana back in")
    expect ana.send(Server.lists.summary(survey.id)).linguist == "lena"
  })
}

test "a list has up to 60 languages" with scenarios {
  play(() => {
    survey = start_survey()
    for number in 1..=60 { _ = survey.add_language("Language {number}") }
    expect survey.add_language("Tongan") fails e
      and e.message == "A list can have up to 60 languages."
  })
}

test "a language can be deleted only until someone joins it" with scenarios, test_tabs {
  play(() => {
    survey = start_survey()
    (ana, _) = (survey.invite("ana", "Tongan"), survey.add_language("Samoan"))
    tab = survey.open("languages")
    tab.click("More for Samoan")
    tab.click("Delete")
    tab.click("Delete it")
    expect tab.texts(css("article h2")) == ["Tongan"]
    expect survey.lena.send(Server.languages.delete(ana.language_id)) fails e
      and e.message.starts_with("Someone has joined")
  })
}
