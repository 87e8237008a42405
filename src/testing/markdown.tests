// Reads the record as CommonMark does, as far as the tests need. It's written from that spec, and
// shares nothing with record.stet.

const punctuation = ascii_set("!\"#$%&'()*+,-./:;<=>?@[\\]^_`\{|}~")

// Each of these can start a link, HTML, an entity, code or emphasis.
const inline_markup = ascii_set("[<&`*_~")

// Returns the text of each item in a section, as it's rendered. An item that would hold anything
// but a paragraph, such as another list, is "(a block)".
pub fn items_under(heading: Str, record: Str) -> List<Text> {
  (_, some(rest)) = record.cut_text("\n## {heading}\n\n") else panic("it has that section")
  rest.cut_text("\n\n").0.lines().filter_map(line => {
    content = try line.trim_start().strip_prefix("- ")
    if is_a_rule(line) or starts_a_block(content) { "(a block)" } else { inline_text(content) }
  })
}

fn is_a_rule(line: Str) -> Bool {
  marks = line.replace(" ", "")
  marks.size >= 3 and ["-", "*", "_"].any(mark => marks == mark.repeat(marks.size))
}

fn starts_a_block(content: Str) -> Bool {
  word = content.words().first() else ""
  number = word.strip_suffix(".") else word.strip_suffix(")")
  is_a_rule(content)
    or ["-", "+", "*"].has(word)
    or (number is some(digits) and digits.size <= 9 and digits.parse_digits(10) is not none)
    or word.trim_chars("#").is_empty()
    or word.starts_with(">")
}

// Markup is taken to have worked wherever it could, and so isn't shown.
fn inline_text(content: Str) -> Text {
  var shown = List<u8>(), at = 0
  while at < content.size {
    if content[at] == '\\' and content.get(at + 1) is some(next) and punctuation.has(next) {
      shown.push(next)
      at += 1
    } else if not inline_markup.has(content[at]) {
      shown.push(content[at])
    }

    at += 1
  }

  shown.into_text() else panic("only ASCII was dropped")
}
