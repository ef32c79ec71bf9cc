// Which screen is showing.
pub table Screen | label: Str {
  drill          | "Drill"
  study          | "Study the fleet"
  logbook        | "Logbook"
}

pub var current = Screen.drill
pub var is_help_open = false

pub fn show(screen: Screen) { @current = screen }
pub fn show_help(is_open: Bool) { @is_help_open = is_open }
