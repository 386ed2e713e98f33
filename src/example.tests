import test_tabs { css, open_tab }
import server/scenarios
import ./account { join_by_form, joined }
import ./languages
import ./main { play }
import ./meanings

test "the example opens on its results" with scenarios, test_tabs {
  play(() => {
    tab = joined("lena").open_tab("/")
    tab.click("Try an example")
    expect tab.texts(css(".stats dd")) == ["6", "14", "70", "8", "0"]

    // Fijian's row, counted by hand from the table.
    expect tab.texts(css(".tile strong"))[..5]
      == ["6 of 11", "5 of 10", "4 of 8", "4 of 9", "3 of 8"]
  })
}

test "the steps in README.md change a score as it says" with scenarios, test_tabs {
  play(() => {
    tab = open_tab("/")
    join_by_form(tab, "lena")
    tab.click("Try an example")
    samoan_and_maori = css(".matrix tbody tr:nth-child(3) td:nth-child(6) strong")
    expect tab.texts(samoan_and_maori) == ["8 of 10"]
    for target in [
      "Groups",
      css(".side-list .gloss", text: "star"),
      "Accept for whetū",
      "Results",
    ] {
      tab.click(target)
    }

    expect tab.texts(samoan_and_maori) == ["9 of 11"]
  })
}

test "on every screen of a list, each control is reached by Tab or by a widget's arrow keys"
    with scenarios, test_tabs {
  play(() => {
    lena = joined("lena")
    id = lena.send(Server.example.load())
    ids = lena.send(Server.languages.all(id)).map(language => language.id)
    water = copy lena.send(Server.meanings.all(id))[0]
    tab = lena.open_tab("/")
    for screen in [
      "form/{ids[0]}", "form/{ids[0]}?show=given", "results", "results/{ids[0]}/{ids[1]}",
      "groups/{water.id}", "meanings", "languages", "settings",
    ] {
      tab.visit("/lists/{id}/{screen}")
      widget = ":is([role=tablist], [role=toolbar])"
      expect tab.count(css(":is(a, button, input)[tabindex='-1']:not({widget} *)")) == 0
      expect tab.count(css("{widget} [tabindex='0']")) == tab.count(css(widget))
    }
  })
}
