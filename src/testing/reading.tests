// Reads a screen's text, without depending on how it's padded.

pub fn single_spaced(text: Str) -> Text { text.words().list().join(" ") }

// Returns the line under the top panels.
pub fn agenda_line_on(screen: Str) -> Text { single_spaced(screen.lines()[5]) }
