// The form in which a speaker gives a word.
import browser
import icons { Icon }
import widgets/toasts
import ../../src/words { Question, WordDetails }
import ./letters { Letters }

type Choice = keep | share

pub fn word_field_id(meaning_id: Str) -> HtmlName { "word-{meaning_id}" }

// Phones are often shared, so nothing that's typed here is stored on the device.
pub view WordForm(question: Question, on.save) {
  var spelling = ""
  var note = ""
  live word_id = word_field_id(question.meaning_id)
  live note_id: HtmlName = "note-{question.meaning_id}"

  fn save(details: WordDetails, choice: Choice) {
    await Server.words.add(question, details, choice is :share)
    toasts.show(match choice {
      :share => "Shared “{details.spelling}”"
      :keep => "Saved “{details.spelling}”. Only you can see it."
    })

    await on.save()
  }

  <form class="word-form" data-never-store="" on.submit={await save(form)}>
    <div>
      <input
        id={@word_id}
        name="spelling"
        class="word"
        aria-label="Your word for {question.gloss}"
        placeholder="Your word"
        required
        autocomplete="off"
        autocapitalize="none"
        spellcheck="false"
        value={edit @spelling}
      />
    </div>
    <div>
      <input
        id={@note_id}
        name="note"
        aria-label="Note on {question.gloss}"
        placeholder="Note (optional)"
        autocomplete="off"
        spellcheck="false"
        value={edit @note}
      />
    </div>
    <Letters
      word_id={@word_id}
      note_id={@note_id}
      gloss={question.gloss}
      on.word={@spelling = value}
      on.note={@note = value}
    />
    // Enter presses the first button, so a word is never shared by a slip of the keyboard.
    <div class="choices">
      <button name="choice" value="keep" aria-label="Keep private: {question.gloss}">
        <Icon name={icons.lock}/>"Keep private"
      </button>
      <button name="choice" value="share" aria-label="Share: {question.gloss}">
        <Icon name={icons.users}/>"Share"
      </button>
    </div>
  </form>
}
