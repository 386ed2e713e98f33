// Buttons for the letters that a keyboard may lack, in each form that has a word and its note.
import browser
import widgets/list_keys

const special_letters: List<Text> = ["ā", "ē", "ī", "ō", "ū", "ʻ", "ŋ"]

type Part = word | note

// Follows the cursor, to know which of the two inputs a letter goes to.
// - If the letter is clicked or tapped, that's the input that last had the focus.
// - If it's reached by Tab, which may only pass through an input, it's the one that was last typed
//   in, or else the one where the cursor was last placed.
// - Failing those, it's the word.
helper cursor_in(word_id: HtmlName, note_id: HtmlName) {
  pub var target = Part.word  // The next letter goes here.
  var last_typed_in: Part? = none
  var last_placed_in: Part? = none  // This is by a click, or by any key but Tab and Shift.

  fn input_of(part: Part) -> HTMLInputElement {
    id = if part is :word { word_id } else { note_id }
    document.get_element_by_id(id)?.as<HTMLInputElement>()
      else panic("the letters are drawn with their inputs")
  }

  task follow_cursor {
    await next_draw()
    for part in Part.all {
      field = input_of(part)
      field.on_focusin(_ => @target = part)
      field.on_input(_ => @last_typed_in = part)
      field.on_click(_ => @last_placed_in = part)
      field.on_keydown(press => if press.key is not "Tab" | "Shift" { @last_placed_in = part })
    }
  }

  pub fn arrive_by_keyboard() {
    @target = @last_typed_in else @last_placed_in else :word

    // Tab selects all of an input that it passes through, and the letter would replace that.
    field = input_of(@target)
    end = field.value.utf16_size()
    if field.selection_start == 0 and field.selection_end == end {
      field.set_selection_range(end, end)
    }
  }

  // Returns all that the target then holds.
  pub fn insert(letter: Str) -> Text {
    field = input_of(@target)
    field.focus()
    field.set_range_text(
      letter,
      field.selection_start else 0,
      field.selection_end else 0,
      selection_mode: :end,
    )
    @last_typed_in = @target
    field.value
  }
}

// These type into the word or its note, whose handler is given all that it then holds. The Tab key
// stops at just one of them, and the arrow keys move among them.
pub view Letters(word_id: HtmlName, note_id: HtmlName, gloss: Text, on.word: Text, on.note: Text) {
  var current: Size = 0
  live cursor = cursor_in(word_id, note_id)

  fn type_letter(letter: Str) {
    text = @cursor.insert(letter)
    if @cursor.target is :word { on.word(text) } else { on.note(text) }
  }

  fn move_focus(move: list_keys.Move) {
    @current = list_keys.item_after(move, @current, special_letters.size, :wrap, _ => true)
      else panic("there are letters, and none is disabled")
    Window.focus("letter-{word_id}-{@current}")
  }

  <div
    class="letters"
    role="toolbar"
    aria-label="Special letters"
    // A click or a tap leaves the focus where it was, so only the keyboard brings it here.
    on.mousedown={event.prevent_default()}
    on.focusin={@cursor.arrive_by_keyboard()}
    on.keydown={
      move = list_keys.move_for(event.key, :row) else return
      event.prevent_default()
      move_focus(move)
    }
  >
    for position, letter in special_letters key position {
      <button
        id="letter-{word_id}-{position}"
        type="button"
        class="ghost small"
        tabindex={if position == @current { 0 } else { -1 }}
        aria-label="Type {letter} for {gloss}"
        on.focus={@current = position}
        on.click={type_letter(letter)}
      >
        {letter}
      </button>
    }
  </div>
}
