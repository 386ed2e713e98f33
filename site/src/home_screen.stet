// The first screen has every list that the user takes part in.
import icons { Icon }
import ../../src/lists { ListCard }
import ./layout { Field, FormButtons, FormDialog, HomeLayout }

view HomeScreen() at "/" in HomeLayout {
  live cards = await Server.lists.mine()
  var is_starting = false

  <title>"Your word lists"</title>
  <header>
    <h1>"Your word lists"</h1>
    <button class="primary" on.click={@is_starting = true}>
      <Icon name={icons.plus}/>
      "Start a word list"
    </button>
  </header>
  if @cards.is_empty() {
    <div class="empty">
      <Icon name={icons.tree_palm}/>
      <h2>"No word lists yet"</h2>
      <p>
        "To give words, open the link that your linguist sent you. To collect them, start a list."
      </p>
    </div>
  }
  <div class="cards">
    for card in @cards { <Card card={card}/> }
  </div>
  if @is_starting { <NewListDialog on.close={@is_starting = false}/> }
}

view Card(card: ListCard) {
  <article class="card stack list-card">
    <h2>{card.details.title}</h2>
  </article>
}

view NewListDialog(on.close) {
  <FormDialog title="New word list" on.close={on.close()}>
    <form
      on.submit={
        _ = await Server.lists.start(form)
        on.close()
      }
    >
      <Field label="Title" name="title" required autofocus autocomplete="off"/>
      <label>
        "Introduction"
        <textarea name="introduction" rows="3"></textarea>
        <small>
          "Speakers read this before they join. Say who you are and what the words are for."
        </small>
      </label>
      <FormButtons accept="Start" on.cancel={on.close()}/>
    </form>
  </FormDialog>
}
