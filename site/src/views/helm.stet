// The controls for the student's own boat.
import ../rules/meetings { Meeting, Mode }
import ../rules/steering { Action }
import ../saved
import ../words
import ./plan { Plan }

pub view ModeChoice() {
  <div class="segmented" role="group" aria-label="Your boat">
    for mode in Mode.all {
      <button type="button" aria-pressed={saved.mode == mode} on.click={saved.set_mode(mode)}>
        {mode.label}
      </button>
    }
  </div>
}

pub view ActionPicker(meeting: Meeting, chosen: Action?, on.choose: Action) {
  <div class="encounter">
    <Plan meeting={meeting}/>
    <div>
      <h2 id="your-action" class="prompt">"Choose your action"</h2>
      <p id="situation">{words.situation(meeting)}" There's risk of collision."</p>
    </div>
    <div
      class="choices"
      role="radiogroup"
      aria-labelledby="your-action"
      aria-describedby="situation"
    >
      for action in Action.all {
        <label>
          <input
            type="radio"
            name="action"
            checked={chosen == action}
            on.change={on.choose(action)}
          />
          {action.label}
        </label>
      }
    </div>
  </div>
}
