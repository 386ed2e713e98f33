// The first screen has every list that the user takes part in.
import editing { Draft }
import icons { Icon }
import router
import ../../src/example
import ../../src/lists { ListDetails, ListSummary }
import ./layout { FormButtons, FormDialog, HomeLayout }
import ./settings_screen { ListFields }

view HomeScreen() at "/" in HomeLayout {
  live mine = await Server.lists.mine()
  live former = await Server.lists.former_languages()
  var is_starting = false

  <title>"Your word lists"</title>
  <header>
    <h1>"Your word lists"</h1>
    <button
      on.click={
        id = await Server.example.load()
        router.push("/lists/{id}/results")
      }
    >
      "Try an example"
    </button>
    <button class="primary" on.click={@is_starting = true}>
      <Icon name={icons.plus}/>
      "Start a word list"
    </button>
  </header>
  if @mine.is_empty() {
    <div class="empty">
      <Icon name={icons.tree_palm}/>
      <h2>"No word lists yet"</h2>
      <p>
        "To give words, open the link that your linguist sent you. To collect them, start a list."
      </p>
    </div>
  }
  <div class="cards">
    for list in @mine if not list.is_put_away { <ListCard list={list}/> }
  </div>
  if @mine.any(list => list.is_put_away) {
    <details>
      <summary>"Lists that you've put away"</summary>
      <ul class="list">
        for list in @mine if list.is_put_away {
          <li><a href="/lists/{list.id}/settings">{list.details.title}</a></li>
        }
      </ul>
    </details>
  }
  if not @former.is_empty() {
    <section>
      <h2>"Languages that you were removed from"</h2>
      <ul class="list">
        for language in @former {
          <li><a href="/words/{language.id}">"Your words in {language.name}"</a></li>
        }
      </ul>
    </section>
  }
  if @is_starting { <NewListDialog on.close={@is_starting = false}/> }
}

view ListCard(list: ListSummary) {
  <article class="card stack list-card">
    <hgroup>
      <h2><a href="/lists/{list.id}/results">{list.details.title}</a></h2>
      <p>
        if list.is_linguist { "You're the linguist" } else { "From {list.linguist}" }
      </p>
    </hgroup>
    if not list.details.introduction.is_empty() {
      <p class="introduction">{list.details.introduction}</p>
    }
    <div class="row">
      for language in list.own_languages {
        <a class="button small" href="/lists/{list.id}/form/{language.id}">
          <Icon name={icons.pencil}/>{language.name}
        </a>
      }
    </div>
  </article>
}

view NewListDialog(on.close) {
  var draft = Draft<ListDetails>.blank()

  <FormDialog title="New word list" on.close={on.close()}>
    <form
      edits={edit @draft}
      key={1}
      on.submit={
        id = await Server.lists.start(form)
        router.push("/lists/{id}/meanings")
      }
    >
      <ListFields draft={edit @draft}/>
      <FormButtons accept="Start" on.cancel={on.close()}/>
    </form>
  </FormDialog>
}
