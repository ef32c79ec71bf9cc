// What the student is told at dawn.
import icons { Icon }
import ../dial
import ../drill
import ../rules/attempts { Attempt }
import ../rules/compass
import ../rules/marking
import ../rules/steering { Decision }
import ../rules/watch
import ../words
import ./compass_card { CompassCard }
import ./helm { ActionMark, ModeChoice }
import ./lights { MissPictures }
import ./study

pub view Debrief(attempt: Attempt, decision: Decision?) {
  <div class="console debrief">
    <div id="verdict">
      <h2 class={if attempt.is_right() { "right" } else { "wrong" }}>
        {words.headline(attempt)}
      </h2>
      <p>{words.explanation(attempt)}</p>
      if drill.current.revealed() is some(question)
          and words.why_asked(question.reason, boat: decision?.boat) is some(why) {
        <p class="why muted">{why}</p>
      }
    </div>
    if decision is some(made) { <ActionMark decision={made}/> }
    if not attempt.is_right() { <MissPictures miss={attempt}/> }
    <FittingHeadings attempt={attempt}/>
    <div>
      <h3>"Every reading that fits"</h3>
      <ul class="facts">
        for candidate in marking.candidates(attempt.truth.pattern()) {
          <li>
            <span>
              <b>{candidate.vessel.label}</b>
              if words.change_of_lamps(candidate.vessel, candidate.lamp_set) is some(change) {
                " "<small class="muted">{change}</small>
              }
            </span>
            " "
            <span>{words.spans(candidate.spans)}</span>
          </li>
        }
      </ul>
    </div>
    <p class="reminder">{words.lesson(attempt)}</p>
    <div><h3>"For the next sighting"</h3><ModeChoice/></div>
    <div class="onward">
      <button on.click={study.look_over(attempt.truth)}>"Look her over"</button>
      <button
        class="primary"
        autofocus
        aria-describedby={if decision is none { "verdict" } else { "verdict action-mark" }}
        on.click={drill.move_on()}
      >
        if drill.current.bell() < watch.length { "Next sighting" } else { "End the watch" }
        <Icon name={icons.moon}/>
      </button>
    </div>
  </div>
}

// Lights her own model, inside a band of the headings on which it fits. If no heading would do,
// the true vessel takes its place.
view FittingHeadings(attempt: Attempt) {
  live is_own_model = attempt.verdict() != :wrong_type
  live shown = if @is_own_model { attempt.answer } else { attempt.truth }
  live lamp_set = marking.lamp_set_for(@shown.vessel, attempt.truth.pattern())
  live spans = marking.spans_of(marking.fitting_headings(@shown.vessel, attempt.truth.pattern()))

  <figure class="fitting" class.small={not attempt.is_right()}>
    <CompassCard vessel={@shown.vessel} heading={@shown.heading} is_lit={true} lamp_set={@lamp_set}>
      for span in @spans key span.first {
        sweep = (span.last - span.first).floor_mod(360) + compass.step
        start = F64(span.first) - F64(compass.step) / 2.0
        <path class="band" d={dial.arc(start, F64(sweep), dial.radius + 9.0)}/>
      }
    </CompassCard>
    <figcaption>
      if @is_own_model { "Your model." } else { "The real vessel." }
      " She fits wherever her arrow is on the blue band."
    </figcaption>
  </figure>
}
