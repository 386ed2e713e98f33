// Where the linguist writes her list.
import editing { Draft }
import icons { Icon }
import extra/data_table { DataTable }
import widgets/toasts
import ../../src/meanings { ListedMeaning, MeaningDetails }
import ./layout { Field, FormButtons, FormDialog }
import ./list_layout { ListLayout }
import ./swadesh

view MeaningsScreen(list_id: Text) at "/lists/{list_id}/meanings" in ListLayout {
  live rows = await Server.meanings.all(list_id)
  live columns = [
    data_table.column("gloss", "Meaning"),
    data_table.column("hint", "Hint for speakers", cell_class: "wrap"),
    data_table.actions_column("Actions", width: 170),
  ]
  live table = data_table.table(@rows, meaning => meaning.id, @columns)
  var is_adding = false
  var editing_id: Text? = none

  <title>"Meanings"</title>
  <header>
    <hgroup>
      <h1>"Meanings"</h1>
      asked = @rows.count(meaning => not meaning.is_set_aside)
      <p>"Speakers are asked for {asked.with_noun("meaning", "meanings")}."</p>
    </hgroup>
    <button class="primary" on.click={@is_adding = true}>
      <Icon name={icons.plus}/>"Add meanings"
    </button>
  </header>
  <DataTable
    table={@table}
    label="The list's meanings"
    empty="Begin with everyday things, such as water, hand or canoe."
  >
    view cell(meaning, field) {
      match field {
        "gloss" => {
          <strong>{meaning.gloss}</strong>
          if meaning.is_set_aside { " " <span class="badge">"Set aside"</span> }
        }
        "hint" => <span class="muted">
          if meaning.hint.is_empty() { "—" } else { {meaning.hint} }
        </span>
        else => <MeaningButtons meaning={meaning} on.open={@editing_id = meaning.id}/>
      }
    }
  </DataTable>
  if @is_adding {
    <AddDialog list_id={list_id} on.close={@is_adding = false}/>
  }
  if @rows.first_where(meaning => meaning.id == @editing_id) is some(meaning) {
    <EditDialog meaning={meaning} on.close={@editing_id = none}/>
  }
}

view MeaningButtons(meaning: ListedMeaning, on.open) {
  live verb = if meaning.is_set_aside { "Bring back" } else { "Set aside" }

  <button class="ghost small" aria-label="Edit {meaning.gloss}" on.click={on.open()}>"Edit"</button>
  <button
    class="ghost small"
    aria-label="{@verb} {meaning.gloss}"
    on.click={await Server.meanings.set_aside(meaning.id, not meaning.is_set_aside)}
  >
    {@verb}
  </button>
}

view AddDialog(list_id: Text, on.close) {
  var lines = ""

  <FormDialog title="New meanings" on.close={on.close()}>
    <form
      on.submit={
        added = await Server.meanings.add(list_id, form)
        toasts.show("Added {added.with_noun("meaning", "meanings")}", kind: :success)
        on.close()
      }
    >
      <div>
        <label>
          "One on each line"
          <textarea
            name="lines"
            aria-label="One on each line"
            class="lines"
            required
            autofocus
            value={edit @lines}
          ></textarea>
          <small>"A hint can follow a semicolon, as in “water; the kind that you drink”."</small>
        </label>
      </div>
      <p>
        <button type="button" class="link" on.click={@lines = "{@lines}\n{swadesh.lines}".trim()}>
          "Insert Swadesh's 100 basic meanings"
        </button>
      </p>
      <FormButtons accept="Add" on.cancel={on.close()}/>
    </form>
  </FormDialog>
}

view EditDialog(meaning: ListedMeaning, on.close) {
  var draft = Draft.of(MeaningDetails { gloss: meaning.gloss, hint: meaning.hint })

  <FormDialog title="Edit a meaning" on.close={on.close()}>
    <form
      edits={edit @draft}
      key={meaning.id}
      on.submit={
        await Server.meanings.update(meaning.id, form)
        on.close()
      }
    >
      <Field label="Wording" value={edit @draft.gloss} required autofocus/>
      <Field label="Hint" value={edit @draft.hint}/>
      <p class="muted">
        "Its words stay with it. To ask for something else, set this aside and add a new meaning."
      </p>
      <FormButtons accept="Save" on.cancel={on.close()}/>
    </form>
  </FormDialog>
}
