// How the report writes shares, tables and paragraphs.
import unicode
import unicode/wrapping

const paragraph_width = 78.0

// Rounds to a whole percentage, but only says 0% or 100% when that's exact.
pub fn percent(part: i128, whole: i128) -> Text {
  require 0 <= part <= whole, whole > 0

  rounded = (200 * part + whole) / (2 * whole)
  if rounded == 0 and part > 0 { return "<1%" }
  if rounded == 100 and part < whole { return ">99%" }

  "{rounded}%"
}

// A titled table, whose first column holds names and the rest numbers. It's empty if it has no
// rows.
pub fn titled_table(title: Str, headings: List<Text>, rows: List<List<Text>>) -> Text {
  if rows.is_empty() { return "" }
  var alignments = List.filled(headings.size, unicode.Align.right)
  alignments[0] = :left

  var text = "\n{title}\n"
  for line in unicode.format_table([headings] + rows, alignments).lines() { text.add("  {line}\n") }
  text
}

pub fn paragraph(sentences: Str) -> Text {
  lines = wrapping.at_spaces(sentences, paragraph_width, word => F64(word.size))
  lines.map(line => "  {line}\n").join("")
}
