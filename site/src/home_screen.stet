// The first screen has every list that the user takes part in.
import editing { Draft }
import icons { Icon }
import router
import ../../src/lists { ListCard, ListDetails }
import ./layout { FormButtons, FormDialog, HomeLayout }
import ./settings_screen { ListFields }

view HomeScreen() at "/" in HomeLayout {
  live cards = await Server.lists.mine()
  var is_starting = false

  <title>"Your word lists"</title>
  <header>
    <h1>"Your word lists"</h1>
    <button class="primary" on.click={@is_starting = true}>
      <Icon name={icons.plus}/>
      "Start a word list"
    </button>
  </header>
  if @cards.is_empty() {
    <div class="empty">
      <Icon name={icons.tree_palm}/>
      <h2>"No word lists yet"</h2>
      <p>
        "To give words, open the link that your linguist sent you. To collect them, start a list."
      </p>
    </div>
  }
  <div class="cards">
    for card in @cards { <Card card={card}/> }
  </div>
  if @is_starting { <NewListDialog on.close={@is_starting = false}/> }
}

view Card(card: ListCard) {
  <article class="card stack list-card">
    <h2><a href="/lists/{card.id}/meanings">{card.details.title}</a></h2>
  </article>
}

view NewListDialog(on.close) {
  var draft = Draft<ListDetails>.blank()

  <FormDialog title="New word list" on.close={on.close()}>
    <form
      edits={edit @draft}
      key={1}
      on.submit={
        id = await Server.lists.start(form)
        router.push("/lists/{id}/meanings")
      }
    >
      <ListFields draft={edit @draft}/>
      <FormButtons accept="Start" on.cancel={on.close()}/>
    </form>
  </FormDialog>
}
