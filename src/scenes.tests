// What the scenes of every feature start from.
import test_tabs { BrowserTab }
import server/scenarios { TestClient }
import ./account { joined }
import ./lists { ListDetails }
import ./meanings

// A list, and Lena, its linguist.
pub data Survey { lena: TestClient, id: Text }

pub fn start_survey(lines: Str = "water\nhand\nfire") -> Survey {
  lena = joined("lena")
  id = lena.send(Server.lists.start(ListDetails { title: "Outliers" }))
  if not lines.is_empty() { _ = lena.send(Server.meanings.add(id, lines)) }
  Survey { lena, id }
}

// Opens one of the list's screens as Lena.
pub fn Survey.open(self, section: Str) -> BrowserTab { @lena.open_tab("/lists/{@id}/{section}") }

pub fn Survey.meaning_id(self, gloss: Str) -> Text {
  listed = @lena.send(Server.meanings.all(@id))
  listed.first_where(meaning => meaning.gloss == gloss)?.id else panic("no such meaning")
}
