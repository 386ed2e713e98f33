// A speaker's form, with the most useful blanks first.
import widgets/tabs
import ../../src/blanks { Blank }
import ../../src/forms
import ../../src/lists
import ../../src/words { Question }
import ./list_layout { ListLayout }
import ./own_words { OwnWordsTable }
import ./word_form { WordForm }

type Part = blanks | given

const blanks_per_batch = 10

view FormScreen(
  list_id: Text,
  language_id: Text,
  edit show: Part = :blanks,
) at "/lists/{list_id}/form/{language_id}" in ListLayout {
  live list = await Server.lists.summary(list_id)
  live own = await Server.forms.own_words(language_id)
  live left = await Server.forms.blanks_left(language_id)

  <title>"Your words in {@own.language}"</title>
  <hgroup>
    <h1>"Your words in {@own.language}"</h1>
    <p>
      "The linguist and this list's speakers can read the words that you share. Only you can see the rest."
    </p>
  </hgroup>

  // A link that mixed two lists could get someone to share with the wrong people.
  if not @list.own_languages.any(language => language.id == language_id) {
    <p class="empty">"You aren't a speaker of this language on this list."</p>
    return
  }
  if @list.own_languages.size > 1 {
    <nav class="row" aria-label="Your other languages">
      <span class="muted">"You also speak"</span>
      for language in @list.own_languages if language.id != language_id {
        <a href="/lists/{list_id}/form/{language.id}">{language.name}</a>
      }
    </nav>
  }
  <tabs.Tabs
    id="form"
    aria-label="Parts of the form"
    items={Part.all}
    selected={@show}
    on.select={@show = value}
  >
    view label(shown) {
      match shown {
        :blanks => "To fill in ({@left.size})"
        :given => "Given ({@own.answers.size})"
      }
    }
  </tabs.Tabs>
  <tabs.Panel id="form">
    // The blanks are only hidden, so that they keep what's typed in them.
    <div hidden={@show is not :blanks}><Blanks language_id={language_id} left={@left}/></div>
    if @show is :given { <OwnWordsTable language_id={language_id} own={@own}/> }
  </tabs.Panel>
}

view Blanks(language_id: Text, left: List<Blank>) {
  var limit = blanks_per_batch

  // Other people's work reorders the blanks. One that the speaker has been in stays on the form.
  var visited = Set<Text>()

  if left.is_empty() {
    <p class="empty">"There's nothing left to fill in."</p>
    return
  }
  <div class="stack">
    <p class="muted">
      "Those that would add the most comparisons come first. Skip any that you like."
    </p>
    for position, blank in left if position < @limit or @visited.has(blank.meaning_id) {
      // A blank that's past the limit has no next one on the screen, so it uses the last that is.
      next_id = left.get(if position < @limit { position + 1 } else { @limit - 1 })?.meaning_id
      <article class="card blank" on.focusin={_ = @visited.add(blank.meaning_id)}>
        <Prompt blank={blank}/>
        <WordForm
          question={Question { language_id, meaning_id: blank.meaning_id, gloss: blank.gloss }}
          on.save={if next_id is some(id) { Window.focus(word_form.word_field_id(id)) }}
        />
      </article>
    }
    if left.size > @limit {
      <button on.click={@limit += blanks_per_batch}>"Show more meanings"</button>
    }
  </div>
}

view Prompt(blank: Blank) {
  <div class="prompt">
    <h2>{blank.gloss}</h2>
    if not blank.hint.is_empty() { <p>{blank.hint}</p> }
    <p class="gain muted">
      if not blank.partners.is_empty() {
        <span class="badge primary">
          "+{blank.partners.size.with_noun("comparison", "comparisons")}"
        </span>
        " with {blank.partners.join(", ")}"
      } else if blank.is_given {
        "Another speaker has shared a word for this."
      } else {
        "Nothing to compare it with yet."
      }
    </p>
  </div>
}
