import ../rules/meetings { Meeting, Place }

// In degrees clockwise from the bow.
table angle_of(place: Place) -> Int {
  :ahead         => 0
  :starboard_bow => 45
  :astern        => 180
  :port_bow      => 315
}

// The student's own boat from above, bow up. The lights are a gray ring, so that it can't be taken
// for a lamp. Words beside the plan say the same, so a screen reader can skip it.
pub view Plan(meeting: Meeting) {
  <svg class="plan" viewBox="-50 -50 100 100" aria-hidden="true">
    <g transform="rotate({angle_of(meeting.place)})">
      <path class="sight-line" d="M 0 0 V -33"/>
      <circle class="her-lights" cy="-39" r="5"/>
    </g>
    <path class="own-boat" d="M 0 -20 Q 13 -5 8 20 H -8 Q -13 -5 0 -20 Z"/>
    if meeting.wind is some(side) {
      <g transform="scale({if side == :port { 1 } else { -1 }} 1)">
        <path class="wind" d="M -44 4 H -17 m -6 -5 l 6 5 l -6 5"/>
        <path class="sail" d="M 0 -7 Q 15 -2 16 13"/>
      </g>
      <text x={if side == :port { -30 } else { 30 }} y="23">
        "wind"
      </text>
    } else {
      <rect class="cabin" x="-4.5" y="-3" width="9" height="13" rx="2"/>
    }
  </svg>
}
