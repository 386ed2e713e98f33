// A list's title and introduction.
import editing { Draft }
import widgets/toasts
import ../../src/lists { ListDetails }
import ./layout { Field }
import ./list_layout { ListLayout }

view SettingsScreen(list_id: Text) at "/lists/{list_id}/settings" in ListLayout {
  live list = await Server.lists.summary(list_id)
  var draft = Draft.of(@list.details)

  <title>"Settings"</title>
  <h1>"Settings"</h1>
  if not @list.is_linguist {
    <p class="empty">"Only this list's linguist can change its settings."</p>
    return
  }
  <form
    class="card"
    edits={edit @draft}
    key={list_id}
    on.submit={
      await Server.lists.update(list_id, form)
      toasts.show("Saved", kind: :success)
    }
  >
    <ListFields draft={edit @draft}/>
    <footer><button class="primary">"Save"</button></footer>
  </form>
  <div class="card row">
    <p>"Putting a list away tidies your first screen. Nothing changes for its speakers."</p>
    <button class="end" on.click={await Server.lists.put_away(list_id, not @list.is_put_away)}>
      if @list.is_put_away { "Bring it back" } else { "Put it away" }
    </button>
  </div>
}

pub view ListFields(edit draft: Draft<ListDetails>) {
  <Field label="Title" value={edit @draft.title} required autocomplete="off"/>
  <label>
    "Introduction"
    <textarea aria-label="Introduction" rows="3" value={edit @draft.introduction}></textarea>
    <small>
      "Speakers read this before they join. Say who you are and what the words are for."
    </small>
  </label>
}
