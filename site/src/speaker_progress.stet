// How far a speaker has got.
import browser
import ../../src/languages { ListedSpeaker }
import ../../src/progress { SpeakerProgress }

pub view ProgressBar(name: Str, progress: SpeakerProgress) {
  SpeakerProgress { answered, asked } = progress
  noun = if asked == 1 { "meaning" } else { "meanings" }

  <div class="tally">
    <span>"{answered.with_commas()} of {asked.with_commas()} {noun}"</span>
    if answered == 0 {
      <span class="badge warning">"Not started"</span>
    } else if answered == asked {
      <span class="badge success">"Finished"</span>
    }
  </div>
  <progress aria-label="Meanings that {name} has answered" max={asked} value={answered}></progress>
}

// A speaker may have 1,000 meanings left, so they're fetched only while this is open.
pub view StillToAnswer(language_id: Text, speaker: ListedSpeaker) {
  var is_open = false

  <details
    on.toggle={@is_open = browser.event_of(event.handle)?.as<ToggleEvent>()?.new_state == "open"}
  >
    <summary aria-label="Still to answer for {speaker.name}">"Still to answer"</summary>
    if @is_open {
      <MeaningsLeft language_id={language_id} speaker={speaker}/>
    }
  </details>
}

view MeaningsLeft(language_id: Text, speaker: ListedSpeaker) {
  live left = Server.progress.still_to_answer(language_id, speaker.id)

  if @left.failure is some(error) { <p class="danger" role="alert">{error.message}</p> }

  meanings = @left else return

  // It takes the focus, so that the keyboard can scroll it.
  <ul class="meanings-left" tabindex="0" aria-label="Meanings that {speaker.name} has left">
    for meaning in meanings { <li>{meaning.gloss}</li> }
  </ul>
}
