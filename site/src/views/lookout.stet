// The drill's screen.
import icons { Icon }
import ../drill
import ../rules/fleet { Vessel }
import ../rules/watch
import ../words
import ./debrief { Debrief }
import ./helm { ActionPicker, ModeChoice }
import ./picker { VesselPicker }
import ./recap { Recap }
import ./sea { Sea }
import ./turntable { Turntable }

pub view Lookout() {
  if drill.current.stage == :over {
    <Recap entries={drill.current.entries} hints_used={drill.current.hints_used}/>
  } else {
    <div class="bridge">
      <Porthole/>
      if drill.current.stage is :dawn(entry) {
        <Debrief attempt={entry.attempt} decision={entry.decision}/>
      } else {
        <AnswerForm/>
      }
    </div>
  }
}

view Porthole() {
  live truth = drill.current.revealed()?.truth

  <div class="window">
    <Sea dots={drill.current.dots()} revealed={@truth} is_centered={@truth is none}/>
    <div class="window-top"><Bells/></div>
    <p class="caption">
      if @truth is some(truth) {
        "{truth.vessel.label}, {words.pointing(truth.heading)}"
      } else if drill.meeting is some(meeting) {
        "Lights to the north, {words.lying(meeting.place)}."
      } else {
        "Lights to the north. What is she?"
      }
    </p>
  </div>
}

view Bells() {
  <p class="bell-count">"Sighting {drill.current.bell()} of {watch.length}"</p>
  <ol class="bells" aria-label="This watch">
    for i in 0..watch.length {
      match drill.current.entries.get(i) {
        some(entry) if entry.attempt.is_right() => <li class="right" aria-label="Right">
          <Icon name={icons.check}/>
        </li>
        some(_) => <li class="wrong" aria-label="Missed"><Icon name={icons.x}/></li>
        none => <li class.now={i + 1 == drill.current.bell()} aria-label="To come"></li>
      }
    }
  </ol>
}

view AnswerForm() {
  live needs_action = drill.meeting is not none and drill.action is none

  <form
    class="console answer-form"
    class.at-the-helm={drill.meeting is not none}
    on.submit={drill.call_dawn()}
  >
    <ModeChoice/>
    <TypeChoice/>
    <div class="heading-choice">
      <div>
        <h2 class="prompt">"Turn the model to her heading"</h2>
        <p class="advice muted">"Drag it round. Any reading that fits the lights counts."</p>
      </div>
      <Turntable
        vessel={drill.vessel}
        heading={drill.heading}
        is_lit={false}
        on.turn={drill.turn(value)}
        on.enter={drill.call_dawn()}
      />
    </div>
    if drill.meeting is some(meeting) {
      <ActionPicker meeting={meeting} chosen={drill.action} on.choose={drill.steer(value)}/>
    }
    <div class="onward">
      <button class="primary" disabled={drill.vessel is none or @needs_action}>
        if drill.vessel is none {
          "Name a type first"
        } else if @needs_action {
          "Choose an action first"
        } else {
          <Icon name={icons.sunrise}/>
          "Bring the dawn"
        }
      </button>
    </div>
  </form>
}

view TypeChoice() {
  live crossed_out = Vessel.all.filter(it => drill.current.is_crossed_out(it))

  // The button is about to be disabled, so the focus moves on to the tiles.
  fn take_hint() {
    drill.take_hint()
    Window.focus_match(if drill.vessel is none { ".tiles :enabled" } else { ".tiles :checked" }, 0)
  }

  <div class="type-choice">
    <button
      type="button"
      class="hint"
      aria-keyshortcuts="H"
      disabled={not drill.current.can_hint()}
      on.click={take_hint()}
    >
      "Hint ({drill.current.hints_left()} left)"
    </button>
    <VesselPicker
      legend="Name her type"
      chosen={drill.vessel}
      crossed_out={@crossed_out}
      on.choose={drill.name(value)}
    />
    // A screen reader passes over tiles that are disabled, so it's told of them here too.
    <p class="sr-only" role="status">
      if not @crossed_out.is_empty() {
        "Crossed out: {@crossed_out.map(it => it.label).join(", ")}."
      }
    </p>
  </div>
}
