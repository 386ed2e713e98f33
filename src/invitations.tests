import tasks
import test_tabs { open_tab }
import server/scenarios
import ./account { join_by_form, joined }
import ./main { play }
import ./scenes { start_survey }
import ./languages
import ./lists

test "a visitor reads a copied invitation, makes an account and joins" with scenarios, test_tabs {
  play(() => {
    survey = start_survey()
    _ = survey.add_language("Tongan")
    lena = survey.open("languages")
    lena.click("Copy the link for Tongan")
    link = lena.copied() else panic("nothing was copied")

    tab = open_tab("/join#{link.cut_text("/join#").1 else ""}", browser: "phone")
    expect tab.is_visible("lena asks for your words in Tongan.")
    join_by_form(tab, "ana")
    tab.click("Give words in Tongan")
    expect survey.language("Tongan").speakers.map(it => it.name) == ["ana"]
    expect tab.is_visible("Your words in Tongan")
    tab.visit("/")
    expect tab.is_visible("Outliers")
  })
}

test "a replaced link says that it no longer works, and its speakers stay"
    with scenarios, test_tabs {
  play(() => {
    survey = start_survey()
    ana = survey.invite("ana", "Tongan")
    old_code = survey.language("Tongan").invitation
    lena = survey.open("languages")
    lena.click("More for Tongan")
    lena.click("Replace the link")
    lena.click("Replace")

    mal = joined("mal")
    expect mal.open_tab("/join#{old_code}")
      .is_visible("This link doesn't work any more. Ask the linguist for a new one.")
    expect mal.send(Server.invitations.accept(old_code)) fails e and e.kind is :not_found
    expect not ana.client.send(Server.lists.summary(survey.id)).is_linguist
  })
}

test "if a language is deleted while someone joins it, just one of those happens" with scenarios {
  play(() => {
    survey = start_survey()
    (tongan, ana) = (survey.add_language("Tongan"), joined("ana"))
    (joining, deleting) =
      (Server.invitations.accept(tongan.invitation), Server.languages.delete(tongan.id))
    refused = simulate(only: [], () => tasks.map_index(2, i => {
      if i == 0 { ana.send(joining) fails _ } else { survey.lena.send(deleting) fails _ }
    }))

    has_joined = not refused[0]
    expect refused[1] == has_joined
    expect survey.lena.send(Server.languages.all(survey.id)).size == Int(has_joined)
    expect ana.send(Server.lists.mine()).size == Int(has_joined)
  })
}
