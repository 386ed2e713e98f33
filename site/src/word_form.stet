// The form in which a speaker gives a word.
import browser
import icons { Icon }
import widgets/list_keys
import widgets/toasts
import ../../src/words { Question, WordDetails }

type Choice = keep | share

const special_letters: List<Text> = ["ā", "ē", "ī", "ō", "ū", "ʻ", "ŋ"]

pub fn field_id(meaning_id: Str) -> Text { "word-{meaning_id}" }

// Phones are often shared, so nothing that's typed here is stored on the device.
pub view WordForm(question: Question, on.save) {
  var spelling = ""
  var note = ""

  fn save(details: WordDetails, choice: Choice) {
    await Server.words.add(question, details, choice is :share)
    toasts.show(match choice {
      :share => "Shared “{details.spelling}”"
      :keep => "Saved “{details.spelling}”. Only you can see it."
    })

    await on.save()
  }

  <form class="word-form" data-never-store="" on.submit={await save(form)}>
    <div>
      <input
        id="word-{question.meaning_id}"
        name="spelling"
        class="word"
        aria-label="Your word for {question.gloss}"
        placeholder="Your word"
        required
        autocomplete="off"
        autocapitalize="none"
        spellcheck="false"
        value={edit @spelling}
      />
    </div>
    <div>
      <input
        id="note-{question.meaning_id}"
        name="note"
        aria-label="Note on {question.gloss}"
        placeholder="Note (optional)"
        autocomplete="off"
        spellcheck="false"
        value={edit @note}
      />
    </div>
    <Letters
      word_id={field_id(question.meaning_id)}
      note_id="note-{question.meaning_id}"
      gloss={question.gloss}
      on.word={@spelling = value}
      on.note={@note = value}
    />
    // Enter presses the first button, so a word is never shared by a slip of the keyboard.
    <div class="choices">
      <button name="choice" value="keep" aria-label="Keep private: {question.gloss}">
        <Icon name={icons.lock}/>"Keep private"
      </button>
      <button name="choice" value="share" aria-label="Share: {question.gloss}">
        <Icon name={icons.users}/>"Share"
      </button>
    </div>
  </form>
}

fn input_by_id(id: Str) -> HTMLInputElement {
  document.get_element_by_id(id)?.as<HTMLInputElement>()
    else panic("the letters are drawn with their inputs")
}

// These type into the word or its note, whose handler is given all that it then holds. The Tab key
// stops at just one of them, and the arrow keys move among them.
pub view Letters(word_id: Text, note_id: Text, gloss: Text, on.word: Text, on.note: Text) {
  var current: Size = 0

  // Each is an input's id. Tab may only pass through one on its way here, which doesn't choose it.
  var target = word_id
  var typed_in: Text? = none
  var chosen = word_id

  task follow_cursor {
    await next_draw()
    for id in [word_id, note_id] {
      field = input_by_id(id)
      field.on_focusin(_ => @target = id)
      field.on_input(_ => @typed_in = id)
      field.on_click(_ => @chosen = id)
      field.on_keydown(press => if press.key is not "Tab" | "Shift" { @chosen = id })
    }
  }

  fn arrive_by_keyboard() {
    @target = @typed_in else @chosen

    // Tab selects all of an input that it passes through, and the letter would replace that.
    field = input_by_id(@target)
    end = field.value.utf16_size()
    if field.selection_start == 0 and field.selection_end == end {
      field.set_selection_range(end, end)
    }
  }

  fn insert(letter: Str) {
    field = input_by_id(@target)
    field.focus()
    field.set_range_text(
      letter,
      field.selection_start else 0,
      field.selection_end else 0,
      selection_mode: :end,
    )
    @typed_in = @target
    if @target == word_id { on.word(field.value) } else { on.note(field.value) }
  }

  fn move_focus(move: list_keys.Move) {
    @current = list_keys.item_after(move, @current, special_letters.size, :wrap, _ => true)
      else panic("there are letters, and none is disabled")
    Window.focus("letter-{word_id}-{@current}")
  }

  <div
    class="letters"
    role="toolbar"
    aria-label="Special letters"
    // A click or a tap leaves the focus where it was, so only the keyboard brings it here.
    on.mousedown={event.prevent_default()}
    on.focusin={arrive_by_keyboard()}
    on.keydown={
      move = list_keys.move_for(event.key, :row) else return
      event.prevent_default()
      move_focus(move)
    }
  >
    for position, letter in special_letters key position {
      <button
        id="letter-{word_id}-{position}"
        type="button"
        class="ghost small"
        tabindex={if position == @current { 0 } else { -1 }}
        aria-label="Type {letter} for {gloss}"
        on.focus={@current = position}
        on.click={insert(letter)}
      >
        {letter}
      </button>
    }
  </div>
}
