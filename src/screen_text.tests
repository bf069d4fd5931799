// Finds things in the text of a screen.

pub fn message_on(screen: Str) -> Text { screen.lines()[21].trim() }

// The rows of the list, with one space between words.
pub fn rows_on(screen: Str) -> List<Text> {
  screen.lines().filter(line => line.contains(" par ")).map(line => line.words().list().join(" "))
}
