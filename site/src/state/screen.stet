// Which of the page's screens is showing.

pub table Screen | label: Str {
  loading        | "Load"
  guide          | "Guide"
  costs          | "Costs"
  studio         | "Studio"
}

pub var current = Screen.loading

pub fn show(chosen: Screen) { @current = chosen }

// The loading screen is no use on paper, so the browser's own Print gets the guide instead.
task print_guide {
  run while @current == :loading

  await Window.wait_for(["beforeprint"])
  @current = :guide
}
