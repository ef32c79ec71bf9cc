// How the page says things.
import ./rules/compass { Heading }
import ./rules/troubles { Attempt }

pub fn degrees(heading: Heading) -> Text { "{heading.zero_pad(3)}°" }

// These suit a vessel at anchor as well as one under way.
pub table pointing(heading: Int) -> Str {
  0         => "pointing straight away"
  1..=67    => "pointing away and to the right"
  68..=112  => "pointing to the right"
  113..=179 => "pointing toward you and to the right"
  180       => "pointing straight at you"
  181..=247 => "pointing toward you and to the left"
  248..=292 => "pointing to the left"
  else      => "pointing away and to the left"
}

pub fn heading_in_full(heading: Heading) -> Text { "{degrees(heading)}, {pointing(heading)}" }

pub fn headline(attempt: Attempt) -> Str {
  match attempt.verdict() {
    :fits if attempt.answer.vessel == attempt.truth.vessel => "Well read"
    :fits => "That fits too"
    :wrong_heading => "Not on that heading"
    :wrong_type => "Not that type"
  }
}
