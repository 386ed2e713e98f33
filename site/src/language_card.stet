// One language, with its speakers and its invitation.
import avatar { Avatar }
import browser
import icons { Icon }
import widgets/dialog
import widgets/menus
import widgets/toasts
import ../../src/languages { ListedLanguage, ListedSpeaker }
import ./speaker_progress { ProgressBar, StillToAnswer }

pub view LanguageCard(language: ListedLanguage, on.open) {
  live name = language.details.name

  <article class="card stack" aria-label={@name}>
    <div class="row">
      <hgroup><h2>{@name}</h2><p>{language.details.place}</p></hgroup>
      <menus.Menu class="ghost icon end" aria-label="More for {@name}">
        view label() { <Icon name={icons.ellipsis}/> }
        <menus.MenuItem on.click={on.open()}>"Edit"</menus.MenuItem>
        <menus.MenuLink href="/join#{language.invitation}">"Give words myself"</menus.MenuLink>
        <menus.MenuItem on.click={await replace_link(language.id)}>
          "Replace the link"
        </menus.MenuItem>
        if language.speakers.is_empty() {
          <menus.MenuItem on.click={await delete_language(language)}>"Delete"</menus.MenuItem>
        }
      </menus.Menu>
    </div>
    <InvitationLink name={@name} code={language.invitation}/>
    if language.speakers.is_empty() {
      <p class="muted">"Nobody has joined yet."</p>
    } else {
      <ul class="list">
        for speaker in language.speakers {
          <SpeakerRow language_id={language.id} speaker={speaker}/>
        }
      </ul>
    }
  </article>
}

fn delete_language(language: ListedLanguage) {
  question = "Delete {language.details.name} and its link?"
  if await dialog.confirm(question, accept: "Delete it", is_destructive: true) {
    await Server.languages.delete(language.id)
  }
}

fn replace_link(language_id: Text) {
  detail = "The old link will stop working. Those who have joined will stay."
  if await dialog.confirm("Replace the link?", detail: detail, accept: "Replace") {
    await Server.languages.replace_invitation(language_id)
  }
}

// A browser doesn't send what follows the # when it opens a link.
view InvitationLink(name: Str, code: Str) {
  var origin = ""
  live link = "{@origin}/join#{code}"

  task read_origin { @origin = window.location.origin }

  <div class="input">
    <input readonly aria-label="Link for {name}" value={@link}/>
    <button
      class="ghost small"
      aria-label="Copy the link for {name}"
      on.click={
        if await Clipboard.write(@link) {
          toasts.show("Copied. Paste it into a message to the speakers.", kind: :success)
        } else {
          toasts.show(
            "The browser wouldn't copy it. Select the link and copy it yourself.",
            kind: :error,
          )
        }
      }
    >
      <Icon name={icons.link}/>
      "Copy"
    </button>
  </div>
}

view SpeakerRow(language_id: Text, speaker: ListedSpeaker) {
  fn remove() {
    detail = "Their words will leave the results until you let them back in, and this language will get a new link."
    if await dialog.confirm(
      "Remove {speaker.name}?",
      detail: detail,
      accept: "Remove them",
      is_destructive: true,
    ) {
      await Server.languages.set_removed(language_id, speaker.id, true)
    }
  }

  <li class="speaker">
    <Avatar name={speaker.name}/>
    <div>
      {speaker.name}
      if speaker.is_removed { <small>"Removed"</small> }
    </div>
    if speaker.is_removed {
      <button
        class="ghost small"
        aria-label="Let {speaker.name} back in"
        on.click={await Server.languages.set_removed(language_id, speaker.id, false)}
      >
        "Let back in"
      </button>
    } else {
      <button class="ghost small" aria-label="Remove {speaker.name}" on.click={await remove()}>
        "Remove"
      </button>
    }
    if speaker.progress is some(progress) {
      <div class="under-name">
        <ProgressBar name={speaker.name} progress={progress}/>
        if progress.answered < progress.asked {
          <StillToAnswer language_id={language_id} speaker={speaker}/>
        }
      </div>
    }
  </li>
}
