// What a lookout sees of a vessel in the dark: some colored dots, and the pattern that they make.
import ./compass { Heading }
import ./fleet { LampSet, Vessel }
import ./lamps { Color, Lamp }

// A vessel on a heading. It serves both for a question and for an answer.
pub data Reading { vessel: Vessel, heading: Heading }

// A lamp as it's seen from sea level and far off. `right` is in thousandths of the models' unit.
pub data Dot { color: Color, right: Int, height: Int }

fn dot_of(lamp: Lamp, heading: Heading) -> Dot {
  right = lamp.forward * compass.sine(heading) + lamp.starboard * compass.cosine(heading)
  Dot { color: lamp.color, right, height: lamp.height }
}

// The page draws these dots and no others. They're listed from the highest down.
pub fn Reading.dots(self, lamp_set: LampSet = :usual) -> List<Dot> {
  // A lamp appears when the viewer is within its arc, and only then.
  claim result
    == @vessel.lamps(lamp_set: lamp_set)
      .filter(lamp => lamp.arc.covers(compass.viewer_bearing(@heading)))
      .map(lamp => dot_of(lamp, @heading))

  // A pattern's colors are read in this order, so it has to be the order that she sees.
  claim every i in 1..result.size { result[i - 1].height >= result[i].height }

  var dots = List<Dot>()
  for lamp in @vessel.lamps(lamp_set: lamp_set) {
    if lamp.is_seen(@heading) { dots.push(dot_of(lamp, @heading)) }
  }

  dots
}

// Which side the higher of two white lights is on.
pub type Lean = left | upright | right

// What can be read from the dots without knowing how large or how far away the vessel is. That
// leaves out their spacing, and where they are in the picture.
pub data Pattern {
  // From the highest down.
  colors: List<Color>,
  // Whether the lowest two are side by side, as sidelights are from dead ahead.
  is_level_at_foot: Bool = false,
  // Only for two white lights on their own, where nothing else tells which end is the bow.
  lean: Lean? = none,
}

// This is given only the dots, so a pattern can't depend on anything that the student can't see.
pub fn pattern_of(dots: [Dot]) -> Pattern {
  claim result.colors == dots.map(dot => dot.color)
  claim result.is_level_at_foot
    == (dots.size >= 2 and dots[dots.size - 2].height == dots[dots.size - 1].height)
  claim match result.lean {
    none => result.colors != [:white, :white]
    some(lean) => result.colors == [:white, :white]
      and (lean == :left) == (dots[0].right < dots[1].right)
      and (lean == :right) == (dots[0].right > dots[1].right)
  }

  colors = dots.map(dot => dot.color)
  if dots.size < 2 { return Pattern { colors } }
  upper = dots[dots.size - 2]
  lower = dots[dots.size - 1]
  is_white_pair = dots.size == 2 and upper.color == :white and lower.color == :white
  Pattern {
    colors,
    is_level_at_foot: upper.height == lower.height,
    lean: if is_white_pair { lean_of(upper, lower) } else { none },
  }
}

fn lean_of(upper: Dot, lower: Dot) -> Lean {
  if upper.right < lower.right { return :left }
  if upper.right > lower.right { :right } else { :upright }
}

pub fn Reading.pattern(self, lamp_set: LampSet = :usual) -> Pattern {
  pattern_of(@dots(lamp_set: lamp_set))
}

// Whether she makes this pattern with either set of lamps.
pub fn Reading.fits(self, seen: Pattern) -> Bool {
  @pattern() == seen or @pattern(lamp_set: :other) == seen
}

// The colors that Rules 23 to 30 give each vessel, from the top down, with no arcs or geometry.
pub spec fn colors_by_the_rules(reading: Reading) -> [Color] {
  is_going_away = reading.heading < 70 or reading.heading > 290
  lowest: [Color] = if is_going_away {
    [:white]
  } else if reading.heading < 180 {
    [:green]
  } else if reading.heading == 180 {
    [:green, :red]
  } else {
    [:red]
  }

  match reading.vessel {
    :sailboat => lowest
    :schooner => [Color.red, :green] + lowest
    :motorboat => if is_going_away { lowest } else { [Color.white] + lowest }
    :ship => if is_going_away { lowest } else { [Color.white, :white] + lowest }
    :trawler => [Color.green, :white] + lowest
    :pilot_boat => [Color.white, :red] + lowest
    :anchored_boat => [:white]
    :anchored_ship => [:white, :white]
  }
}

pub proof fn lights_follow_the_rules(reading: Reading) {
  claim reading.pattern().colors == colors_by_the_rules(reading) by { cases reading.vessel }

  // The only lamps that are ever side by side are the two sidelights.
  claim reading.pattern().is_level_at_foot
      == (not reading.vessel.is_anchored() and reading.heading == 180) by {
    cases reading.vessel
  }
}

// The vessel whose usual lights this one may show in place of her own, by Rules 25(c), 23(a)(ii)
// and 30(a).
pub spec fn may_be_lit_like(vessel: Vessel) -> Vessel {
  match vessel {
    :sailboat => :schooner
    :schooner => :sailboat
    :motorboat => :ship
    :anchored_boat => :anchored_ship
    :ship | :trawler | :pilot_boat | :anchored_ship => vessel
  }
}

pub proof fn other_lamps_follow_the_rules(reading: Reading) {
  spec lit_otherwise = Reading { ..reading, vessel: may_be_lit_like(reading.vessel) }
  spec other = reading.pattern(lamp_set: :other)
  claim other == lit_otherwise.pattern()

  lights_follow_the_rules(lit_otherwise)
  other_colors_follow_the_rules(reading)
  only_other_sidelights_are_level(reading)
  prove if reading.vessel.is_anchored() { other.lean == lit_otherwise.pattern().lean } by {
    cases reading.vessel
  }
}

proof fn other_colors_follow_the_rules(reading: Reading) {
  spec expected =
    colors_by_the_rules(Reading { ..reading, vessel: may_be_lit_like(reading.vessel) })
  claim reading.pattern(lamp_set: :other).colors == expected

  // Each other set's colors follow from the usual ones.
  lights_follow_the_rules(reading)
  spec viewer = compass.viewer_bearing(reading.heading)
  spec usual = reading.vessel.lamps().filter(it => it.arc.covers(viewer)).map(it => it.color)
  spec other =
    reading.vessel.lamps(lamp_set: :other).filter(it => it.arc.covers(viewer)).map(it => it.color)
  prove usual == reading.pattern().colors
  prove other == reading.pattern(lamp_set: :other).colors
  prove if reading.vessel == :sailboat { other == [Color.red, :green] + usual }
  prove if reading.vessel == :schooner { usual == [Color.red, :green] + other }
  prove if reading.vessel == :motorboat {
    other == if 70 <= reading.heading <= 290 { [Color.white] + usual } else { usual }
  }

  prove if reading.vessel == :anchored_boat { other == [:white, :white] }
  prove other == expected by { cases reading.vessel }
}

proof fn only_other_sidelights_are_level(reading: Reading) {
  claim reading.pattern(lamp_set: :other).is_level_at_foot
      == (not reading.vessel.is_anchored() and reading.heading == 180) by {
    cases reading.vessel
  }
}

// Says the pattern as a lookout would call it out, such as "white over green".
pub fn Pattern.words(self) -> Text {
  if @colors.size == 1 { return "a lone {@colors[0].name} light" }
  var words = ""
  for i, color in @colors {
    is_beside = @is_level_at_foot and i == @colors.size - 1
    if i > 0 {
      words.add(if is_beside { " beside " } else { " over " })
    }

    words.add(color.name)
  }

  match @lean {
    some(:upright) => "{words}, in line"
    some(side) => "{words}, higher on the {side.name}"
    none => words
  }
}
