// Reads a printed report back, for other modules' tests.

// The words of each row of the table that follows a line, or nothing if there's no such line.
pub fn rows_after(heading: Str, output: Str) -> List<Text> {
  lines = output.lines()
  at = lines.find_where(line => line.contains(heading)) else return []
  rest = lines[at + 1..]
  rest[..rest.find("") else rest.size].map(line => line.replace(",", "").words().list().join(" "))
}
