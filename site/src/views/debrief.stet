// What the student is told at dawn.
import ../drill
import ../rules/troubles { Attempt }
import ../words

pub view Debrief(attempt: Attempt) {
  <section class="console">
    <header id="verdict">
      <h2 class={if attempt.is_right() { "right" } else { "wrong" }}>
        {words.headline(attempt)}
      </h2>
    </header>
    <div class="onward">
      <button class="primary" autofocus aria-describedby="verdict" on.click={drill.move_on()}>
        "Next sighting"
      </button>
    </div>
  </section>
}
