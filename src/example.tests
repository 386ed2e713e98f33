import test_tabs { css }
import server/scenarios
import ./account { joined }
import ./main { play }

test "the example opens on its results" with scenarios, test_tabs {
  play(() => {
    tab = joined("lena").open_tab("/")
    tab.click("Try an example")
    expect tab.texts(css(".stats dd")) == ["6", "14", "70", "8"]

    // Fijian's row, counted by hand from the table.
    expect tab.texts(css(".tile strong"))[..5]
      == ["6 of 11", "5 of 10", "4 of 8", "4 of 9", "3 of 8"]
  })
}
