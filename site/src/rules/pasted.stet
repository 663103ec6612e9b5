// Text that may have come from any computer.

const carriage_return = ascii_set("\r")

// A file that has been converted for Windows twice has two carriage returns on each line, and one
// from an old Mac has nothing else.
pub fn lines_of(text: Str) -> List<Str> {
  text.lines().flat_map(line => line.trim_end_chars(carriage_return).split('\r').list())
}
