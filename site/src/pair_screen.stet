// The words behind one pair's score.
import extra/data_table { DataTable, FilterOption }
import ../../src/comparison { Verdict }
import ../../src/results { ShownWord }
import ./list_layout { ListLayout }
import ./scores

table label(verdict: Verdict) -> Str {
  :related      => "Related"
  :unrelated    => "Not related"
  :not_compared => "Not compared"
}

view PairScreen(
  list_id: Text,
  first_id: Text,
  second_id: Text,
) at "/lists/{list_id}/results/{first_id}/{second_id}" in ListLayout {
  live detail = await Server.results.pair(list_id, first_id, second_id)
  live pair = @detail.pair
  live columns = [
    data_table.column("gloss", "Meaning", cell_class: "wrap"),
    data_table.column("ours", @pair.first.name, cell_class: "wrap", has_data: false),
    data_table.column("theirs", @pair.second.name, cell_class: "wrap", has_data: false),
    data_table.column("verdict", "Result", options: Verdict.all.map(it => FilterOption {
      value: it.name,
      label: label(it),
    })),
  ]
  live table = data_table.table(@detail.lines, line => line.id, @columns)

  <title>"{@pair.first.name} and {@pair.second.name}"</title>
  <hgroup>
    <h1>"{@pair.first.name} and {@pair.second.name}"</h1>
    <p>
      if scores.percent(@pair.score) is some(share) {
        "Related words for {@pair.score.related} of {@pair.score.compared.with_noun("meaning", "meanings")} compared ({share}%). Words with the same number are judged to share an ancestor."
      } else {
        "There's no meaning yet for which both have a shared, grouped word."
      }
    </p>
  </hgroup>
  <DataTable table={@table} label="Their words" empty="Neither language has a shared word yet.">
    view cell(line, field) {
      match field {
        "gloss" => <strong>{line.gloss}</strong>
        "ours" => <Words words={line.first}/>
        "theirs" => <Words words={line.second}/>
        else => <span
          class="badge"
          class.primary={line.verdict is :related}
          class.warning={line.verdict is :unrelated}
        >
          {label(line.verdict)}
        </span>
      }
    }
  </DataTable>
}

view Words(words: List<ShownWord>) {
  <div>
    if words.is_empty() { <span class="muted">"—"</span> }
    for i, word in words key i {
      <div>
        <span class="word">{word.spelling}</span>
        if word.group is some(group) {
          <sup class="muted">" {group}"</sup>
        } else if word.is_borrowed {
          <small class="muted">" borrowed"</small>
        } else {
          <small class="muted">" not grouped"</small>
        }
        if not word.note.is_empty() { <small class="detail">{word.note}</small> }
      </div>
    }
  </div>
}
