import widgets/dialog
import widgets/shortcuts
import ../commands
import ../rules/compass { Heading }
import ../saved
import ./lights { Swatch }
import ../rules/sighting { Reading }

pub view Help(on.close) {
  <dialog.Dialog class="help" aria-label="How it works" on.close={on.close()}>
    <div class="stack">
      <h2 tabindex="-1" autofocus>"How it works"</h2>
      <p>
        "You're looking north on a dark night. Each lamp shines through its own arc, so the ones "
        "that you can see tell you what a vessel is and which way she points. This is one motorboat:"
      </p>
      <div class="faces">
        for (title, heading) in faces key heading {
          <Swatch title={title} reading={Reading { vessel: :motorboat, heading }}/>
        }
      </div>
      <p>
        "Name her type, turn the model, and bring the dawn. Any type and heading that would show "
        "the same pattern is right. What you miss comes back, along with its lookalikes."
      </p>
      <label class="toggle">
        <input
          type="checkbox"
          role="switch"
          checked={saved.has_letters}
          on.change={saved.set_letters(checked)}
        />
        "Put a letter beside each lamp"
      </label>
      <details>
        <summary>"Keys"</summary>
        <p>
          "A number names a type. Then the arrow keys turn the model, in larger steps with Shift, "
          "and Enter brings the dawn."
        </p>
        <shortcuts.Sheet commands={commands.all}/>
      </details>
      <p class="muted">
        "These are the usual lights of the international collision regulations. Real vessels may "
        "carry others, so this is practice, and no substitute for the Rules."
      </p>
      <button class="primary" on.click={on.close()}>"Aye aye"</button>
    </div>
  </dialog.Dialog>
}

const faces: [(Str, Heading)] = [
  ("Going left", 270), ("Coming at you", 180), ("Going right", 90), ("Going away", 0),
]
