import ./parser

// The lines that --csv prints, without its header.
pub fn listed(text: Str) -> Text {
  var bytes = List<u8>()
  write(parser.parse(text), line => bytes.extend(line))
  bytes.utf8_lossy().lines()[1..].join("\n")
}
