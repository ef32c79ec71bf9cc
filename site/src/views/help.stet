import widgets/dialog
import widgets/shortcuts
import ../commands
import ../rules/compass { Heading }
import ../saved
import ./lights { Swatch }
import ../rules/sighting { Reading }

pub view Help(on.close) {
  <dialog.Dialog class="help" aria-label="How it works" on.close={on.close()}>
    <div class="stack">
      <h2 tabindex="-1" autofocus>"How it works"</h2>
      <p>
        "You're looking north on a dark night. Each lamp shines through its own arc, so the ones "
        "that you can see tell you what a vessel is and which way she points. This is one motorboat:"
      </p>
      <div class="faces">
        for (title, heading) in faces key heading {
          <Swatch title={title} reading={Reading { vessel: :motorboat, heading }}/>
        }
      </div>
      <p>
        "Name her type, turn the model, and bring the dawn. Any type and heading that would show "
        "the same pattern is right. What you miss comes back, along with its lookalikes."
      </p>
      <p>
        "Stuck? “Hint”, or the key H, crosses out four types that don't fit the lights. For a lone "
        "white light there are only three. A sighting takes one hint, and a watch takes two."
      </p>
      <label class="toggle">
        <input
          type="checkbox"
          role="switch"
          checked={saved.has_letters}
          on.change={saved.set_letters(checked)}
        />
        "Put a letter beside each lamp"
      </label>
      <TakingTheHelm/>
      <details>
        <summary>"Keys"</summary>
        <p>
          "A number names a type. Then the arrow keys turn the model, in larger steps with Shift, "
          "and Enter brings the dawn. At the helm, G, S or B chooses your action first."
        </p>
        <shortcuts.Sheet commands={commands.all}/>
      </details>
      <p class="muted">
        "These are the usual lights of the international collision regulations. Real vessels may "
        "carry others, so this is practice, and no substitute for the Rules."
      </p>
      <button class="primary" on.click={on.close()}>"Aye aye"</button>
    </div>
  </dialog.Dialog>
}

view TakingTheHelm() {
  <div>
    <h3>"Taking the helm"</h3>
    <p>
      "Choose “Under power” or “Under sail”, and each sighting is a meeting in open water, with "
      "risk of collision. You still look north, and a plan of your boat, bow up, shows where the "
      "lights lie. The first line that applies gives your action:"
    </p>
    <ol>
      <li>"She's astern, overtaking: stand on (Rule 13)."</li>
      <li>"No sidelight shows: give way. You're overtaking (Rule 13), or she's at anchor."</li>
      <li>"She's trawling: give way (Rule 18)."</li>
      <li>
        "Power meets sail: power gives way, and sail stands on (Rule 18). "
        "A pilot boat counts as power."
      </li>
      <li>
        "Both under power: dead ahead, both turn to starboard (Rule 14). On your starboard bow, "
        "give way. On your port bow, stand on (Rule 15)."
      </li>
      <li>
        "Both under sail: give way with the wind to port, and stand on with it to starboard "
        "(Rule 12). On your port bow her lights can't tell her tack."
      </li>
    </ol>
    <p>
      "Your action is marked apart from your reading. Narrow channels and traffic lanes are left out."
    </p>
  </div>
}

const faces: [(Str, Heading)] = [
  ("Going left", 270), ("Coming at you", 180), ("Going right", 90), ("Going away", 0),
]
