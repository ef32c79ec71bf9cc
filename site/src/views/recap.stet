// The end of a watch, with each of its sightings by daylight.
import ../drill
import ../rules/logbook { Entry }
import ../rules/tallies
import ../words
import ./helm { ModeChoice }
import ./sea { Sea }

pub view Recap(entries: List<Entry>, hints_used: Int) {
  live readings = tallies.overall(entries.map(it => it.attempt))
  live actions = tallies.of_actions(entries.filter_map(it => it.decision))

  <div class="report">
    <div id="score">
      <h2>"Eight bells: {words.score(@readings)} read right"</h2>
      if @actions.seen > 0 {
        <p class="action-score">"{words.score(@actions)} actions right"</p>
      }
      if hints_used > 0 { <p>"{hints_used.with_noun("hint", "hints")} used"</p> }
      if @readings.missed > 0 {
        <p class="muted">
          "A pattern that you missed keeps coming back until you've read it right twice."
        </p>
      }
      if @actions.missed > 0 {
        <p class="muted">
          "A meeting that you got wrong keeps coming back until you've got it right twice."
        </p>
      } else if @readings.missed == 0 {
        <p class="muted">"A clean watch. Nothing got past you."</p>
      }
    </div>
    <ol>
      for i, entry in entries key i {
        attempt = entry.attempt
        <li>
          <div class="picture"><Sea dots={attempt.truth.dots()} revealed={attempt.truth}/></div>
          <b>{words.label_and_heading(attempt.truth)}</b>
          if attempt.is_right() and attempt.answer.vessel == attempt.truth.vessel {
            <p class="right">"Well read"</p>
          } else if attempt.is_right() {
            <p class="right">"You said {words.a_vessel(attempt.answer.vessel)}, which fits too"</p>
          } else {
            <p class="wrong">"You said {words.vessel_on_heading(attempt.answer)}"</p>
          }
          if entry.decision is some(decision) and not decision.is_right() {
            <p class="wrong-action muted">{words.situation(decision.meeting())}</p>
            <p class="wrong-action wrong">{words.action_taken(decision)}</p>
          }
        </li>
      }
    </ol>
    <div class="next-watch"><h3>"For the next watch"</h3><ModeChoice/></div>
    <div class="onward">
      <button class="primary" autofocus aria-describedby="score" on.click={drill.move_on()}>
        "Stand another watch"
      </button>
    </div>
  </div>
}
