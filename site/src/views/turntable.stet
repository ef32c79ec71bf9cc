import icons { Icon }
import ../dial
import ../rules/compass { Heading }
import ../rules/fleet { Vessel }
import ../words
import ./compass_card { CompassCard }

// A model that's turned by dragging, by the arrow keys or by the buttons under it.
pub view Turntable(vessel: Vessel?, heading: Heading, is_lit: Bool, on.turn: Heading, on.enter) {
  // The pointer that's dragging, so that a second finger can't snatch the model.
  var holder: Int? = none

  fn grab(event: PointerEvent) {
    if event.button != 0 or (@holder is not none and event.touch) { return }
    @holder = event.id
    follow(event)
  }

  fn follow(event: PointerEvent) {
    if @holder != event.id { return }
    aimed = dial.heading_toward(event.x / event.width, event.y / event.height) else return
    on.turn(aimed)
  }

  fn let_go(event: PointerEvent) {
    if @holder == event.id { @holder = none }
  }

  fn turn_by_key(event: KeyEvent) {
    if event.alt or event.ctrl or event.meta { return }
    direction = match event.key {
      "ArrowRight" | "ArrowUp" => 1
      "ArrowLeft" | "ArrowDown" => -1
      else => return
    }

    event.prevent_default()
    on.turn(
      if event.shift {
        dial.next_point(heading, direction)
      } else {
        compass.turned(heading, direction)
      }
    )
  }

  <div class="turntable">
    <div
      id="turntable"
      role="slider"
      tabindex="0"
      aria-label="Heading"
      aria-valuemin="0"
      aria-valuemax="355"
      aria-valuenow={heading}
      aria-valuetext={words.heading_in_full(heading)}
      class.held={@holder is not none}
      on.pointerdown={grab(event)}
      on.pointermove={follow(event)}
      on.pointerup={let_go(event)}
      on.pointercancel={let_go(event)}
      on.keydown={turn_by_key(event)}
      on.keydown.enter.prevent={on.enter()}
    >
      <CompassCard vessel={vessel} heading={heading} is_lit={is_lit}/>
    </div>
    <div class="turn-buttons">
      <button
        type="button"
        class="icon ghost"
        aria-label="Turn to port"
        on.click={on.turn(compass.turned(heading, -1))}
      >
        <Icon name={icons.rotate_ccw}/>
      </button>
      <p class="readout"><b>{words.degrees(heading)}</b>" {words.pointing(heading)}"</p>
      <button
        type="button"
        class="icon ghost"
        aria-label="Turn to starboard"
        on.click={on.turn(compass.turned(heading, 1))}
      >
        <Icon name={icons.rotate_cw}/>
      </button>
    </div>
  </div>
}
