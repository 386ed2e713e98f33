// Where the linguist goes through the meanings, and groups the words for each.
import icons { Icon }
import router
import ../../src/groups { Progress }
import ../../src/matches
import ./group_board { GroupBoard }
import ./list_layout { ListLayout }
import ./matches_dialog { MatchesDialog }

view GroupsLayout(list_id: Text, children: view()) at "/lists/{list_id}/groups" in ListLayout {
  live progress = await Server.groups.progress(list_id)
  live with_words = @progress.filter(meaning => meaning.words > 0)
  live sounds = await Server.matches.all(list_id)
  var is_editing_sounds = false

  <div class="workbench" class.has-meanings={not @with_words.is_empty()}>
    <div class="side-list">
      <button on.click={@is_editing_sounds = true}>
        <Icon name={icons.audio_lines}/>"Sound matches"
      </button>
      <nav aria-label="Meanings that have shared words">
        for meaning in @with_words {
          <a
            href="/lists/{list_id}/groups/{meaning.id}"
            aria-current={if router.segments().last() == meaning.id { "page" }}
          >
            <span class="gloss">{meaning.gloss}</span>
            if meaning.suggestions > 0 {
              label = meaning.suggestions.with_noun("suggestion", "suggestions")
              <span class="suggested" role="img" aria-label={label} data-tip={label}>
                <Icon name={icons.lightbulb}/>
              </span>
            }
            if meaning.ungrouped > 0 {
              <span class="badge warning">"{meaning.ungrouped} to group"</span>
            } else {
              <Icon name={icons.check}/>
            }
          </a>
        }
      </nav>
    </div>
    <div class="stack">children()</div>
  </div>
  if @is_editing_sounds {
    <MatchesDialog list_id={list_id} saved={@sounds} on.close={@is_editing_sounds = false}/>
  }
}

view GroupsScreen(list_id: Text) at "/lists/{list_id}/groups" in GroupsLayout {
  live progress = await Server.groups.progress(list_id)
  live waiting = @progress.sum(meaning => meaning.ungrouped)

  <title>"Groups"</title>
  <div class="empty">
    <Icon name={icons.group}/>
    <h1>
      if @waiting == 0 {
        "Nothing to group"
      } else {
        "{@waiting.with_noun("word", "words")} to group"
      }
    </h1>
    <p>
      "Words arrive here as speakers share them. Put together those that share an ancestor, give one with no relatives a group of its own, and put a loanword in “Borrowed”."
    </p>
    if @progress.first_where(meaning => meaning.ungrouped > 0) is some(first) {
      <a class="button primary" href="/lists/{list_id}/groups/{first.id}">
        "Begin with “{first.gloss}”"
      </a>
    }
  </div>
}

view MeaningScreen(
  list_id: Text,
  meaning_id: Text,
) at "/lists/{list_id}/groups/{meaning_id}" in GroupsLayout {
  live progress = await Server.groups.progress(list_id)
  live board = await Server.groups.board(meaning_id)

  <title>"Words for “{@board.gloss}”"</title>
  <div class="row">
    <hgroup><h1>"Words for “{@board.gloss}”"</h1><p>{@board.hint}</p></hgroup>
    if next_to_group(@progress, meaning_id) is some(next) {
      <a class="button end" href="/lists/{list_id}/groups/{next.id}">
        "Next: {next.gloss}"<Icon name={icons.arrow_right}/>
      </a>
    }
  </div>
  if @board.words.is_empty() {
    <p class="empty">"No words are shared for this meaning."</p>
  } else {
    <GroupBoard board={@board}/>
  }
}

// The next meaning that has words to group, going round to the top of the list.
fn next_to_group(progress: [Progress], current_id: Str) -> Progress? {
  start = progress.find_where(meaning => meaning.id == current_id) else 0
  in_turn = progress[start..] + progress[..start]
  in_turn.first_where(meaning => meaning.ungrouped > 0 and meaning.id != current_id)
}
