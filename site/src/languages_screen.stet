// Where the linguist adds languages, and invites and removes their speakers.
import editing { Draft }
import icons { Icon }
import ../../src/languages { LanguageDetails, ListedLanguage }
import ./language_card { LanguageCard }
import ./layout { Field, FormButtons, FormDialog }
import ./list_layout { ListLayout }

view LanguagesScreen(list_id: Text) at "/lists/{list_id}/languages" in ListLayout {
  live listed = await Server.languages.all(list_id)
  var is_adding = false
  var editing_id: Text? = none

  <title>"Languages"</title>
  <header>
    <hgroup>
      <h1>"Languages"</h1>
      <p>
        "Send each language's link to its speakers. Anyone who has it can join, and then read the shared words. A speaker's progress counts only the words that they've shared."
      </p>
    </hgroup>
    <button class="primary" on.click={@is_adding = true}>
      <Icon name={icons.plus}/>"Add a language"
    </button>
  </header>
  if @listed.is_empty() { <p class="empty">"Add two or more languages to compare."</p> }
  <div class="cards">
    for language in @listed {
      <LanguageCard language={language} on.open={@editing_id = language.id}/>
    }
  </div>
  if @is_adding {
    <AddDialog list_id={list_id} on.close={@is_adding = false}/>
  }
  if @listed.first_where(language => language.id == @editing_id) is some(language) {
    <EditDialog language={language} on.close={@editing_id = none}/>
  }
}

view AddDialog(list_id: Text, on.close) {
  var draft = Draft<LanguageDetails>.blank()

  <FormDialog title="New language" on.close={on.close()}>
    <form
      edits={edit @draft}
      key={1}
      on.submit={
        _ = await Server.languages.add(list_id, form)
        on.close()
      }
    >
      <LanguageFields draft={edit @draft}/>
      <FormButtons accept="Add" on.cancel={on.close()}/>
    </form>
  </FormDialog>
}

view EditDialog(language: ListedLanguage, on.close) {
  var draft = Draft.of(language.details)

  <FormDialog title="Edit a language" on.close={on.close()}>
    <form
      edits={edit @draft}
      key={language.id}
      on.submit={
        await Server.languages.update(language.id, form)
        on.close()
      }
    >
      <LanguageFields draft={edit @draft}/>
      <FormButtons accept="Save" on.cancel={on.close()}/>
    </form>
  </FormDialog>
}

view LanguageFields(edit draft: Draft<LanguageDetails>) {
  <Field label="Name" value={edit @draft.name} required autofocus autocomplete="off"/>
  <Field label="Island or place" value={edit @draft.place} autocomplete="off"/>
}
