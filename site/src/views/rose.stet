// The angles round a vessel, each colored by how often the student misjudged it.
import ../dial
import ../rules/attempts { Attempt }
import ../rules/tallies { Aspect, Tally }
import ../words

const radius = 100.0

pub view Rose(attempts: List<Attempt>) {
  <svg viewBox="-200 -150 400 300" role="group" aria-label="Headings read right, by angle">
    for aspect in Aspect.all {
      <Petal aspect={aspect} tally={tallies.by_aspect(attempts, aspect)}/>
    }
    <circle class="hub" r="40"/>
    <path class="boat" d="M 0 -30 Q 17 -8 10 27 H -10 Q -17 -8 0 -30 Z"/>
  </svg>
}

view Petal(aspect: Aspect, tally: Tally) {
  live bearing = F64(aspect.bearing())
  live side: Literal = if aspect is :bow | :stern {
    "middle"
  } else if @bearing < 180.0 {
    "start"
  } else {
    "end"
  }

  <g class="petal {grade(tally)}" role="img" aria-label="{aspect.label}: {words.score(tally)}">
    <path d={dial.wedge(@bearing - 22.5, 45.0, radius)}/>
    if tally.seen > 0 {
      <text class="score" transform="translate({dial.point(@bearing, 72.0)})">
        "{tally.right()}/{tally.seen}"
      </text>
    }
    <text
      class="name"
      text-anchor={@side}
      transform="translate({dial.point(@bearing, radius + 13.0)})"
    >
      {aspect.label}
    </text>
  </g>
}

fn grade(tally: Tally) -> Literal {
  match tally.percent_right() {
    none => "unseen"
    some(85..=100) => "sure"
    some(60..=84) => "shaky"
    some(_) => "lost"
  }
}
