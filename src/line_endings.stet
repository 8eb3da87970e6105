// Divides a text into lines, whichever system wrote it.

// A line ends at an LF with any CRs before it, or at a CR alone, as some Mac programs write it.
pub fn split(text: Str) -> List<Str> {
  var lines = List<Str>()
  for line in text.lines() {
    for part in line.trim_end_chars("\r").split('\r') { lines.push(part) }
  }

  lines
}
