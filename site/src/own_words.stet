// The words that a speaker has given, each of which they can share, withdraw, edit or delete.
import calls
import editing { Draft }
import icons { Icon }
import extra/data_table { DataTable }
import widgets/dialog
import widgets/menus
import widgets/toasts
import ../../src/forms { Answer, OwnWords }
import ../../src/words { OwnWord, Question }
import ./layout { Field, FormButtons, FormDialog, HomeLayout }
import ./letters { Letters }
import ./word_form { WordForm }

// A removed speaker can't open the list any more, so they find their words here.
view KeptWordsScreen(language_id: Text) at "/words/{language_id}" in HomeLayout {
  live own = await Server.forms.own_words(language_id)

  <title>"Your words in {@own.language}"</title>
  <h1>"Your words in {@own.language}"</h1>
  if @own.is_removed {
    <p class="alert">
      "The linguist has removed you, so none of these words is being used. If you're let back in, those that you leave shared will be used again."
    </p>
  }
  <OwnWordsTable language_id={language_id} own={@own}/>
}

type Task = rewrite | add_synonym

pub view OwnWordsTable(language_id: Text, own: OwnWords) {
  live columns = [
    data_table.column("gloss", "Meaning", cell_class: "wrap"),
    data_table.column("word.details.spelling", "Your word", cell_class: "wrap", also_shows: [
      "word.details.note",
    ]),
    data_table.column("word.is_shared", "Sharing"),
    data_table.actions_column("Actions", width: 150),
  ]
  live table = data_table.table(own.answers, answer => answer.word.id, @columns)
  var opened: (Task, Text)? = none

  <div data-never-store="">
    <DataTable
      table={@table}
      label="Words that you've given"
      empty="You haven't given any words yet."
    >
      view cell(answer, field) {
        match field {
          "gloss" => <div>
            {answer.gloss}
            if answer.asked_as != answer.gloss {
              <small class="detail">"Given for “{answer.asked_as}”"</small>
            }
          </div>
          "word.details.spelling" => <div>
            <span class="word">{answer.word.details.spelling}</span>
            <small class="detail">{answer.word.details.note}</small>
          </div>
          "word.is_shared" => <SharingBadge is_shared={answer.word.is_shared}/>
          else => <WordButtons
            language_id={language_id}
            answer={answer}
            on.open={@opened = (value, answer.word.id)}
          />
        }
      }
      view buttons() {
        if own.answers.any(answer => answer.word.is_shared) {
          <button on.click={await withdraw_all(language_id)}>"Withdraw all"</button>
        }
      }
    </DataTable>
    if @opened is some((wanted, id))
        and own.answers.first_where(it => it.word.id == id) is some(answer) {
      match wanted {
        :rewrite => <EditDialog
          language_id={language_id}
          gloss={answer.gloss}
          word={answer.word}
          on.close={@opened = none}
        />
        :add_synonym => <SynonymDialog
          language_id={language_id}
          answer={answer}
          on.close={@opened = none}
        />
      }
    }
  </div>
}

fn withdraw_all(language_id: Text) {
  detail = "Your words in this language will leave every result. You'll keep them, and can share them again."
  if await dialog.confirm("Withdraw all your words?", detail: detail, accept: "Withdraw them") {
    await Server.words.withdraw_all(language_id)
  }
}

view SharingBadge(is_shared: Bool) {
  if is_shared {
    <span class="badge success"><Icon name={icons.users}/>"Shared"</span>
  } else {
    <span class="badge"><Icon name={icons.lock}/>"Only you"</span>
  }
}

view WordButtons(language_id: Text, answer: Answer, on.open: Task) {
  live spelling = answer.word.details.spelling
  live decision = calls.deciding_on(answer.word)

  fn withdraw() {
    await Server.words.withdraw(language_id, answer.word.id)
    toasts.show("“{@spelling}” has left every result.")
  }

  <div class="row-buttons">
    if answer.word.is_shared {
      <button class="small" aria-label="Withdraw {@spelling}" on.click={await withdraw()}>
        "Withdraw"
      </button>
    } else if answer.is_asked {
      <button
        class="small"
        aria-label="Share {@spelling}"
        on.click={await Server.words.share(language_id, @decision.seen)}
      >
        "Share"
      </button>
    }
    <menus.Menu class="ghost icon small" aria-label="More for {@spelling}">
      view label() { <Icon name={icons.ellipsis}/> }
      <menus.MenuItem on.click={on.open(:rewrite)}>"Edit"</menus.MenuItem>
      if answer.is_asked {
        <menus.MenuItem on.click={on.open(:add_synonym)}>"Add another word"</menus.MenuItem>
      }
      <menus.MenuItem
        on.click={
          if await dialog.confirm(
            "Delete “{@spelling}”?",
            accept: "Delete it",
            is_destructive: true,
          ) {
            await Server.words.delete(language_id, @decision.seen)
          }
        }
      >
        "Delete"
      </menus.MenuItem>
    </menus.Menu>
  </div>
}

view EditDialog(language_id: Text, gloss: Text, word: OwnWord, on.close) {
  var draft = Draft.of(word.details)
  live sharing = calls.deciding_on(word.is_shared)

  <FormDialog title="Edit your word" on.close={on.close()}>
    <form
      edits={edit @draft}
      key={word.id}
      on.submit={
        await Server.words.update(language_id, word.id, @sharing.seen, form)
        on.close()
      }
    >
      <Field
        id="edited-spelling"
        label="Spelling"
        value={edit @draft.spelling}
        required
        autofocus
        autocomplete="off"
        autocapitalize="none"
        spellcheck="false"
      />
      <Letters
        word_id="edited-spelling"
        note_id="edited-note"
        gloss={gloss}
        on.word={editing.enter(edit @draft.spelling, value)}
        on.note={editing.enter(edit @draft.note, value)}
      />
      <Field
        id="edited-note"
        label="Note"
        value={edit @draft.note}
        autocomplete="off"
        spellcheck="false"
      />
      if word.is_shared {
        <p class="muted">"This word is shared, and so is its note."</p>
      }
      <FormButtons accept="Save" on.cancel={on.close()}/>
    </form>
  </FormDialog>
}

view SynonymDialog(language_id: Text, answer: Answer, on.close) {
  <FormDialog title="Another word for “{answer.gloss}”" on.close={on.close()}>
    <WordForm
      question={Question { language_id, meaning_id: answer.meaning_id, gloss: answer.gloss }}
      on.save={on.close()}
    />
    <button class="ghost" on.click={on.close()}>"Cancel"</button>
  </FormDialog>
}
