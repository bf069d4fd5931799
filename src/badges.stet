// How a result is written, both beside the spring and in the list.
import ./game { max_stars }

// `gap` follows each star.
pub fn star_row(earned: Size, gap: Str = "") -> Text {
  "★{gap}".repeat(earned) + "☆{gap}".repeat(max_stars - earned)
}

pub fn best_count(pulses: Size, had_help: Bool) -> Text {
  if had_help { "{pulses} with help" } else { "{pulses}" }
}
