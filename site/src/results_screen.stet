// How many meanings each pair of languages has related words for.
import ../../src/lists
import ../../src/results { Gap, Overview }
import ./list_layout { ListLayout }
import ./matrix { Matrix }

view ResultsScreen(list_id: Text) at "/lists/{list_id}/results" in ListLayout {
  live list = await Server.lists.summary(list_id)
  live overview = await Server.results.overview(list_id)
  live gaps = await Server.results.widest_gaps(list_id)

  <title>"How the languages compare"</title>
  <header>
    <h1>"How the languages compare"</h1>
    if @list.is_linguist and @overview.waiting > 0 {
      <a class="button primary" href="/lists/{list_id}/groups">"Group the new words"</a>
    }
  </header>
  <Totals overview={@overview}/>
  <section class="stack">
    <hgroup>
      <h2>"Meanings with related words"</h2>
      <p>
        "Out of those for which both languages have a shared, grouped word. Choose a pair to see its words."
      </p>
    </hgroup>
    if @overview.pairs.is_empty() {
      <p class="empty">"The comparison begins once the list has two languages."</p>
    } else {
      <Matrix list_id={list_id} overview={@overview}/>
    }
  </section>
  if not @gaps.is_empty() { <Gaps gaps={@gaps}/> }
}

view Totals(overview: Overview) {
  <dl class="stats">
    <div><dt>"Languages"</dt><dd>{overview.languages.size}</dd></div>
    <div><dt>"Meanings"</dt><dd>{overview.meanings.with_commas()}</dd></div>
    <div><dt>"Shared words"</dt><dd>{overview.words.with_commas()}</dd></div>
    <div><dt>"Not grouped yet"</dt><dd>{overview.waiting.with_commas()}</dd></div>
    <div><dt>"Borrowed"</dt><dd>{overview.borrowed.with_commas()}</dd></div>
  </dl>
}

view Gaps(gaps: List<Gap>) {
  <section class="stack">
    <hgroup>
      <h2>"What to ask next"</h2>
      <p>"A shared word for one of these would add the most comparisons."</p>
    </hgroup>
    <div class="cards">
      for gap in gaps key (gap.language, gap.gloss) {
        <div class="card row gap">
          <span><strong>{gap.gloss}</strong>" in {gap.language}"</span>
          <span class="badge primary end">
            "+{gap.gain.with_noun("comparison", "comparisons")}"
          </span>
        </div>
      }
    </div>
  </section>
}
