// The end of a watch, with each of its sightings by daylight.
import ../drill
import ../rules/troubles { Attempt }
import ../words
import ./sea { Sea }

pub view Recap(attempts: List<Attempt>) {
  live misses = attempts.count(attempt => not attempt.is_right())

  <div class="report">
    <div id="score">
      <h2>"Eight bells: {attempts.size - @misses} of {attempts.size} read right"</h2>
      <p class="muted">
        if @misses == 0 {
          "A clean watch. Nothing got past you."
        } else {
          "A pattern that you missed keeps coming back until you've read it right twice."
        }
      </p>
    </div>
    <ol>
      for i, attempt in attempts key i {
        <li>
          <div class="picture"><Sea dots={attempt.truth.dots()} revealed={attempt.truth}/></div>
          <b>{words.label_and_heading(attempt.truth)}</b>
          if attempt.is_right() and attempt.answer.vessel == attempt.truth.vessel {
            <p class="right">"Well read"</p>
          } else if attempt.is_right() {
            <p class="right">"You said {words.a_vessel(attempt.answer.vessel)}, which fits too"</p>
          } else {
            <p class="wrong">"You said {words.vessel_on_heading(attempt.answer)}"</p>
          }
        </li>
      }
    </ol>
    <div class="onward">
      <button class="primary" autofocus aria-describedby="score" on.click={drill.move_on()}>
        "Stand another watch"
      </button>
    </div>
  </div>
}
