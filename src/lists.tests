import test_tabs { css, open_tab }
import server/scenarios
import ./account { join_by_form, joined }
import ./example
import ./invitations
import ./main { play }
import ./scenes { start_survey }

test "a newcomer starts a list, which nobody else is shown" with scenarios, test_tabs {
  play(() => {
    tab = open_tab("/")
    join_by_form(tab, "lena")
    expect tab.is_visible("No word lists yet")
    tab.click("Start a word list")
    tab.type("Title", " ")
    tab.click("Start")
    expect tab.is_visible("Enter a title of up to 80 characters.")
    tab.type("Title", "Outliers")
    tab.click("Start")
    tab.visit("/")
    expect tab.texts(css(".list-card h2")) == ["Outliers"]
    expect joined("mal").send(Server.lists.mine()).is_empty()
  })
}

test "signing out clears every tab" with scenarios, test_tabs {
  play(() => {
    lena = joined("lena")
    _ = lena.send(Server.lists.start(ListDetails { title: "Outliers" }))
    (tab, other_tab) = (lena.open_tab("/"), lena.open_tab("/"))
    other_tab.click("Sign out")
    expect tab.is_visible("Sign in") and not tab.is_visible("Outliers")
  })
}

test "a new title doesn't overwrite one from another device" with scenarios, test_tabs {
  play(() => {
    survey = start_survey()
    tab = survey.open("settings")
    tab.type("Title", "Atolls")
    tab.click("Save")
    expect tab.is_visible("Word lists / Atolls")

    late = Edit.of(ListDetails { title: "Outliers" }, ListDetails { title: "Reefs" })
    expect survey.lena.send(Server.lists.update(survey.id, late)) fails e
      and e.code == "changed_elsewhere"
  })
}

test "a list that's put away leaves only the linguist's first screen" with scenarios, test_tabs {
  play(() => {
    survey = start_survey()
    ana = survey.invite("ana", "Tongan")
    tab = survey.open("settings")
    tab.click("Put it away")
    expect survey.lena.open_tab("/").count(css(".list-card")) == 0
    expect ana.client.open_tab("/").count(css(".list-card")) == 1
    tab.click("Bring it back")
    expect survey.lena.open_tab("/").count(css(".list-card")) == 1
  })
}

test "a linguist has up to 100 lists, counting examples, and can still join another's"
    with scenarios {
  play(() => {
    ana = joined("ana")
    _ = ana.send(Server.example.load())
    for number in 2..=100 {
      _ = ana.send(Server.lists.start(ListDetails { title: "{number}" }))
    }

    for call in [Server.lists.start(ListDetails { title: "101" }), Server.example.load()] {
      expect ana.send(call) fails e and e.message == "You can start up to 100 word lists."
    }

    _ = ana.send(Server.invitations.accept(start_survey().add_language("Tongan").invitation))
    expect ana.send(Server.lists.mine()).size == 101
  })
}
