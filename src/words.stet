// Text that people type and read.
import unicode

// A name or a title.
pub type Label = Text where not it.is_empty(), "can't be blank"

// Time is counted in whole seconds, so that the totals that people read add up exactly.
pub type Seconds = Size

// A time that the facilitator can type, from 0:01 to 999:59.
pub type Length = Int where 1 <= it <= 999 * 60 + 59

// Returns the text as one line that's safe to print, with single spaces between its words.
pub fn tidy(typed: Str) -> Text {
  unicode
    .split_where(typed, char => char.is_space() or char.is_unsafe_to_print())
    .filter(word => not word.is_empty())
    .join(" ")
}

expect tidy("  Bus \t lanes\n") == "Bus lanes"
expect tidy("\u{3000}陳怡君\u{3000}") == "陳怡君"
expect tidy("a\x1b[2Jb") == "a [2Jb"

// Splits a file that someone wrote, in which CR, LF and CRLF each end one line.
pub fn split_lines(file: Str) -> List<Text> {
  text = file.trim_prefix("\u{feff}").replace("\r\n", "\n").replace("\r", "\n")
  text.lines().map(line => "{line}")
}

// Names that read the same have the same key. Only the key drops what can't be seen, since some of
// those characters choose how a name is drawn.
pub fn name_key(name: Str) -> Text {
  visible = unicode.split_where(name, unicode.is_default_ignorable).join("")
  unicode.name_key(tidy(unicode.nfkc(visible)))
}

// Returns none if there's nothing in the text to see.
pub fn label(typed: Str) -> Label? {
  if name_key(typed).is_empty() { none } else { Label.of(tidy(typed)) }
}

// An input method for Chinese may send full-width digits.
pub fn whole_number(typed: Str) -> Size? { Size.of(try unicode.nfkc(tidy(typed)).parse_digits(10)) }

expect whole_number(" 12") == 12 and whole_number("１２") == 12 and whole_number("-1") is none

// This is true even of a number that's too large for `whole_number`.
pub fn is_digits(typed: Str) -> Bool {
  plain = unicode.nfkc(tidy(typed))
  not plain.is_empty() and plain.bytes.all(byte => byte.is_digit())
}

// It's a LogLine since an error's message would put quotation marks around any other text.
pub const length_rule: LogLine = "must be like 20 or 1:30, from 0:01 to 999:59"

// Reads minutes, as in "20", or minutes and seconds, as in "1:30".
pub fn parse_length(typed: Str) -> Length? {
  plain = unicode.nfkc(tidy(typed))
  (before, after) = plain.cut(':')
  digits = after else "00"
  (whole_minutes, seconds) = (try before.parse_digits(10), try digits.parse_digits(10))
  if digits.size != 2 or seconds > 59 { return none }
  Length.of(i128(whole_minutes) * 60 + seconds)
}

pub fn minutes(seconds: Int) -> Text { "{seconds / 60}:{(seconds % 60).zero_pad(2)}" }

expect minutes(0) == "0:00" and minutes(65) == "1:05" and minutes(7200) == "120:00"
