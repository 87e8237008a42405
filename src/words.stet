// Text that people type.
import unicode

// A name or a title.
pub type Label = Text where not it.is_empty(), "can't be blank"

// Returns the text as one line that's safe to print, with single spaces between its words.
pub fn tidy(typed: Str) -> Text {
  unicode
    .split_where(typed, char => char.is_space() or char.is_unsafe_to_print())
    .filter(word => not word.is_empty())
    .join(" ")
}

expect tidy("  Bus \t lanes\n") == "Bus lanes"
expect tidy("\u{3000}陳怡君\u{3000}") == "陳怡君"
expect tidy("a\x1b[2Jb") == "a [2Jb"
