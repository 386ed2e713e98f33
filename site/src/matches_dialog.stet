// Where the linguist writes which sounds correspond.
import editing { Draft }
import ../../src/matches { MatchDetails }
import ./layout { FormButtons, FormDialog }

pub view MatchesDialog(list_id: Text, saved: MatchDetails, on.close) {
  var draft = Draft.of(saved)

  <FormDialog title="Your sound matches" on.close={on.close()}>
    <p class="muted">
      "Words are suggested for one group if they differ only in sounds that share a line. Case and macrons are ignored, and an apostrophe is read as the ʻokina."
    </p>
    <form
      edits={edit @draft}
      key={list_id}
      on.submit={
        await Server.matches.update(list_id, form)
        on.close()
      }
    >
      <div>
        <label>
          "Sounds that correspond"
          <textarea
            aria-label="Sounds that correspond"
            class="lines word"
            autofocus
            autocapitalize="none"
            spellcheck="false"
            value={edit @draft.lines}
          ></textarea>
          <small>"Up to 40 lines, each with 2 to 10 sounds, as in “f wh h”."</small>
        </label>
      </div>
      <FormButtons accept="Save" on.cancel={on.close()}/>
    </form>
  </FormDialog>
}
