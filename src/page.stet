// Lays prose out as whole lines that fit a terminal.
import unicode/wrapping

pub const width = 76

pub type Page { pub readonly lines: List<Text> }

pub fn Page.new() -> Page { Page { lines: [] } }

// Leaves a blank line, unless there's one already.
pub fn Page.gap(edit self) {
  if @lines.last() != "" { @lines.push("") }
}

// Writes `text` beside `label`, with its later lines indented to match.
pub fn Page.item(edit self, label: Str, text: Str) {
  indent = label.char_count()
  rows =
    wrapping.at_spaces(text.replace("\n", " "), F64(width - indent), word => F64(word.char_count()))
  for at, row in rows {
    @lines.push(if at == 0 { "{label}{row}" } else { " ".repeat(indent) + row })
  }
}

pub fn Page.paragraph(edit self, text: Str) {
  @gap()
  @item("", text)
}

pub fn Page.heading(edit self, title: Str) {
  @paragraph(title.upper_ascii())
  @lines.push("=".repeat(title.char_count()))
}

// Joins phrases as in "a, b and c".
pub fn listed(phrases: [Text]) -> Text {
  if phrases.size < 2 { return phrases.join("") }
  last = phrases.size - 1
  "{phrases[..last].join(", ")} and {phrases[last]}"
}

// Names the statements at these positions by the numbers that the player sees.
pub fn statements(positions: [Size]) -> Text { numbered(positions.map(at => "{at + 1}")) }

// The same, where each label begins with a statement's number.
pub fn numbered(labels: [Text]) -> Text {
  noun = if labels.size == 1 { "statement" } else { "statements" }
  "{noun} {listed(labels)}"
}

pub fn sources(count: Size) -> Text {
  if count == 0 { "no source" } else { count.with_noun("source") }
}
