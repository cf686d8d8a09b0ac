// Which of the page's screens is showing.

pub table Screen | label: Str {
  loading        | "Load"
  guide          | "Guide"
  costs          | "Costs"
  studio         | "Studio"
}

pub var current = Screen.loading

pub fn show(chosen: Screen) { @current = chosen }
