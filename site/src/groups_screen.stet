// Where the linguist goes through the meanings, and groups the words for each.
import browser
import icons { Icon }
import router
import ../../src/boards
import ../../src/matches
import ../../src/side_list { MeaningToGroup }
import ./group_board { GroupBoard }
import ./list_layout { ListLayout }
import ./matches_dialog { MatchesDialog }
import ./steady_board { steady_board }

view GroupsLayout(list_id: Text, children: view()) at "/lists/{list_id}/groups" in ListLayout {
  live meanings = await Server.side_list.all(list_id)
  live with_words = @meanings.filter(meaning => meaning.words > 0)
  live sounds = await Server.matches.all(list_id)
  live open_id = @with_words.first_where(meaning => meaning.id == router.segments().last())?.id
  var is_editing_sounds = false

  // On a phone, the list is a strip that scrolls sideways. The observer is called at once, and
  // again when the phone is turned.
  task show_open_meaning {
    restart on @open_id

    await next_draw()
    link = document.query_selector(".side-list [aria-current]") else return
    strip = link.parent_element else panic("a meaning's link is in the list")
    ResizeObserver(_ => center_in(strip, link)).observe(strip)
  }

  <div class="workbench" class.has-meanings={not @with_words.is_empty()}>
    <div class="side-list">
      <button on.click={@is_editing_sounds = true}>
        <Icon name={icons.audio_lines}/>"Sound matches"
      </button>
      <nav aria-label="Meanings that have shared words">
        for meaning in @with_words {
          <a
            href="/lists/{list_id}/groups/{meaning.id}"
            aria-current={if @open_id == meaning.id { "page" }}
          >
            <span class="gloss">{meaning.gloss}</span>
            if meaning.suggestions > 0 {
              label = meaning.suggestions.with_noun("suggestion", "suggestions")
              <span class="suggested" role="img" aria-label={label} data-tip={label}>
                <Icon name={icons.lightbulb}/>
              </span>
            }
            if meaning.waiting > 0 {
              <span class="badge warning">"{meaning.waiting} to group"</span>
            } else {
              <Icon name={icons.check}/>
            }
          </a>
        }
      </nav>
    </div>
    <div class="stack">children()</div>
  </div>
  if @is_editing_sounds {
    <MatchesDialog list_id={list_id} saved={@sounds} on.close={@is_editing_sounds = false}/>
  }
}

// Unlike `scroll_into_view`, this never scrolls the page. A link that's too wide shows its start.
fn center_in(strip: Element, link: Element) {
  (outer, inner) = (strip.get_bounding_client_rect(), link.get_bounding_client_rect())
  spare = max(outer.width - inner.width, 0.0)
  strip.scroll_left += inner.x - outer.x - spare / 2.0
}

view GroupsScreen(list_id: Text) at "/lists/{list_id}/groups" in GroupsLayout {
  live meanings = await Server.side_list.all(list_id)
  live waiting = @meanings.sum(meaning => meaning.waiting)

  <title>"Groups"</title>
  <div class="empty">
    <Icon name={icons.group}/>
    <h1>
      if @waiting == 0 {
        "Nothing to group"
      } else {
        "{@waiting.with_noun("word", "words")} to group"
      }
    </h1>
    <p>
      "Words arrive here as speakers share them. Put together those that share an ancestor, give one with no relatives a group of its own, and put a loanword in “Borrowed”."
    </p>
    if @meanings.first_where(meaning => meaning.waiting > 0) is some(first) {
      <a class="button primary" href="/lists/{list_id}/groups/{first.id}">
        "Begin with “{first.gloss}”"
      </a>
    }
  </div>
}

view MeaningScreen(
  list_id: Text,
  meaning_id: Text,
) at "/lists/{list_id}/groups/{meaning_id}" in GroupsLayout {
  live meanings = await Server.side_list.all(list_id)
  live board = await Server.boards.of_meaning(meaning_id)
  live steady = steady_board(@board, next_to_group(@meanings, meaning_id))

  <title>"Words for “{@board.gloss}”"</title>
  <div class="row">
    <hgroup><h1>"Words for “{@steady.board.gloss}”"</h1><p>{@steady.board.hint}</p></hgroup>
    if @steady.next is some(next) {
      <a class="button end" href="/lists/{list_id}/groups/{next.id}">
        "Next: {next.gloss}"<Icon name={icons.arrow_right}/>
      </a>
    }
  </div>
  if @steady.board.words.is_empty() {
    <p class="empty">"No words are shared for this meaning."</p>
  } else {
    <GroupBoard steady={@steady}/>
  }
}

// The next meaning that has words to group, going round to the top of the list.
fn next_to_group(meanings: [MeaningToGroup], current_id: Str) -> MeaningToGroup? {
  start = meanings.find_where(meaning => meaning.id == current_id) else 0
  in_turn = meanings[start..] + meanings[..start]
  in_turn.first_where(meaning => meaning.waiting > 0 and meaning.id != current_id)
}
