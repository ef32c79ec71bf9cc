// The student's own boat: which it is, what she does with it, and how that was marked.
import ../rules/meetings { Meeting, Mode }
import ../rules/steering { Action, Decision }
import ../saved
import ../words
import ./plan { Plan }

pub view ModeChoice() {
  <div class="segmented" role="group" aria-label="Your boat">
    for mode in Mode.all {
      <button type="button" aria-pressed={saved.mode == mode} on.click={saved.set_mode(mode)}>
        {mode.label}
      </button>
    }
  </div>
}

pub view ActionPicker(meeting: Meeting, chosen: Action?, on.choose: Action) {
  <div class="encounter">
    <Plan meeting={meeting}/>
    <div>
      <h2 id="your-action" class="prompt">"Choose your action"</h2>
      <p id="situation" class="situation">
        {words.situation(meeting)}" There's risk of collision."
      </p>
    </div>
    <div
      class="choices"
      role="radiogroup"
      aria-labelledby="your-action"
      aria-describedby="situation"
    >
      for action in Action.all {
        <label>
          <input
            type="radio"
            name="action"
            checked={chosen == action}
            on.change={on.choose(action)}
          />
          {action.label}
        </label>
      }
    </div>
  </div>
}

pub view ActionMark(decision: Decision) {
  <div id="action-mark" class="encounter">
    <Plan meeting={decision.meeting()}/>
    <div>
      if decision.is_right() {
        <h2 class="right">"Right action"</h2>
      } else {
        <h2 class="wrong">"Wrong action"</h2>
      }
      <p class="situation muted">{words.situation(decision.meeting())}</p>
    </div>
    <div class="ruling">
      <p><b>{words.action_taken(decision)}</b>" {words.grounds(decision.ruling())}"</p>
    </div>
  </div>
}
