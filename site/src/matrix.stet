// Every pair of languages in one table. The more related a pair's words, the deeper its color.
import fields
import extra/data_table
import ../../src/comparison { Score }
import ../../src/results { Overview }
import ./scores

data MatrixRow { id: Text, name: Text, place: Text }
MatrixRow is fields.Fields

fn scores_by_ids(overview: Overview) -> Map<(Text, Text), Score> {
  var found = Map<(Text, Text), Score>()
  for pair in overview.pairs {
    found[(pair.first.id, pair.second.id)] = pair.score
    found[(pair.second.id, pair.first.id)] = pair.score
  }

  found
}

pub view Matrix(list_id: Text, overview: Overview) {
  live by_ids = scores_by_ids(overview)
  live rows = overview.languages.map(it => MatrixRow { id: it.id, name: it.name, place: it.place })

  // The narrowest phone has room for this much of a name, and one column of scores beside it.
  live columns = [data_table.column("name", "Language", sortable: false, width: 160)]
    + overview.languages.map(it => data_table.column(it.id, it.name, has_data: false))
  live table = data_table.table(@rows, row => row.id, @columns, is_paged: false)

  <data_table.Table
    table={@table}
    label="Each pair of languages"
    cards={false}
    class="pin-first matrix"
  >
    view cell(row, field) {
      if field == "name" {
        <strong>{row.name}</strong>
        <small class="detail">{row.place}</small>
      } else if @by_ids.get((row.id, field)) is some(score) {
        <Tile score={score} href="/lists/{list_id}/results/{row.id}/{field}"/>
      }
    }
  </data_table.Table>
}

view Tile(score: Score, ...a) {
  live percent = scores.percent(score)

  <a class="tile" style.--share="{@percent else 0}" ...>
    if @percent is some(share) {
      <strong>"{score.related} of {score.compared}"</strong>
      <small>"{share}%"</small>
    } else {
      <small>"Not compared"</small>
    }
  </a>
}
