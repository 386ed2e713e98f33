// How far a speaker has got.
import ../../src/progress { SpeakerProgress }

pub view ProgressBar(name: Str, progress: SpeakerProgress) {
  SpeakerProgress { answered, asked } = progress
  noun = if asked == 1 { "meaning" } else { "meanings" }

  <div class="tally">
    <span>"{answered.with_commas()} of {asked.with_commas()} {noun}"</span>
    if answered == 0 {
      <span class="badge warning">"Not started"</span>
    } else if answered == asked {
      <span class="badge success">"Finished"</span>
    }
  </div>
  <progress aria-label="Meanings that {name} has answered" max={asked} value={answered}></progress>
}
