// What a terminal sends for the keys that aren't characters.

pub const up = "\x1b[A"
pub const down = "\x1b[B"
pub const home = "\x1b[H"
pub const end = "\x1b[F"
pub const page_down = "\x1b[6~"
pub const backspace = "\x7f"

// This has to come last in a press, since with a key right behind it, it means Alt.
pub const escape = "\x1b"

pub fn alt(key: Str) -> Text { escape + key }
