// The form in which a speaker gives a word.
import browser
import icons { Icon }
import widgets/list_keys
import widgets/toasts
import ../../src/words { Question, WordDetails }

type Choice = keep | share

const special_letters: List<Text> = ["ā", "ē", "ī", "ō", "ū", "ʻ", "ŋ"]

pub fn field_id(meaning_id: Str) -> Text { "word-{meaning_id}" }

// Phones are often shared, so nothing that's typed here is stored on the device.
pub view WordForm(question: Question, on.save) {
  var spelling = ""

  fn save(details: WordDetails, choice: Choice) {
    await Server.words.add(question, details, choice is :share)
    toasts.show(match choice {
      :share => "Shared “{details.spelling}”"
      :keep => "Saved “{details.spelling}”. Only you can see it."
    })

    await on.save()
  }

  <form class="word-form" data-never-store="" on.submit={await save(form)}>
    <div>
      <input
        id="word-{question.meaning_id}"
        name="spelling"
        class="word"
        aria-label="Your word for {question.gloss}"
        placeholder="Your word"
        required
        autocomplete="off"
        autocapitalize="none"
        spellcheck="false"
        value={edit @spelling}
      />
    </div>
    <div>
      <input
        name="note"
        aria-label="Note on {question.gloss}"
        placeholder="Note (optional)"
        autocomplete="off"
        spellcheck="false"
      />
    </div>
    <Letters
      input_id={field_id(question.meaning_id)}
      gloss={question.gloss}
      on.insert={@spelling = value}
    />
    // Enter presses the first button, so a word is never shared by a slip of the keyboard.
    <div class="choices">
      <button name="choice" value="keep" aria-label="Keep private: {question.gloss}">
        <Icon name={icons.lock}/>"Keep private"
      </button>
      <button name="choice" value="share" aria-label="Share: {question.gloss}">
        <Icon name={icons.users}/>"Share"
      </button>
    </div>
  </form>
}

// These type into the input that has this id, and `on.insert` is given all that it then holds. The
// Tab key stops at just one of them, and the arrow keys move among them.
pub view Letters(input_id: Text, gloss: Text, on.insert: Text) {
  var current: Size = 0

  fn insert(letter: Str) {
    if document.get_element_by_id(input_id)?.as<HTMLInputElement>() is some(field) {
      field.focus()
      field.set_range_text(
        letter,
        field.selection_start else 0,
        field.selection_end else 0,
        selection_mode: :end,
      )
      on.insert(field.value)
    }
  }

  fn move_focus(move: list_keys.Move) {
    @current = list_keys.item_after(move, @current, special_letters.size, :wrap, _ => true)
      else panic("there are letters, and none is disabled")
    Window.focus("letter-{input_id}-{@current}")
  }

  <div
    class="letters"
    role="toolbar"
    aria-label="Special letters"
    on.keydown={
      move = list_keys.move_for(event.key, :row) else return
      event.prevent_default()
      move_focus(move)
    }
  >
    for position, letter in special_letters key position {
      <button
        id="letter-{input_id}-{position}"
        type="button"
        class="ghost small"
        tabindex={if position == @current { 0 } else { -1 }}
        aria-label="Type {letter} for {gloss}"
        on.focus={@current = position}
        on.click={insert(letter)}
      >
        {letter}
      </button>
    }
  </div>
}
