// Which screen is showing.
pub table Screen | label: Str {
  drill          | "Drill"
  study          | "Study the fleet"
  logbook        | "Logbook"
}

pub var current = Screen.drill

pub fn show(screen: Screen) { @current = screen }
