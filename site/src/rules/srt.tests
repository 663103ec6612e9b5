import ./helpers { Awkward }
import ./tidying { tidy }

const two_cues = """
  1
  00:00:01,000 --> 00:00:02,500 X1:40 X2:600
  <i>Low tide.</i>
  Nobody  about.

  2
  00:00:03,000 --> 00:00:04,000
  1953

  """

test "a file comes back out as it went in" {
  cues = read_cues(two_cues)
  expect cues.map(cue => (cue.span.start, cue.span.end)) == [(1000, 2500), (3000, 4000)]
  expect cues.map(cue => cue.words) == ["<i>Low tide.</i>\nNobody  about.", "1953"]
  expect write_cues(cues) == two_cues
}

test "a Windows file, or one that has lost its blank lines, reads the same" {
  expect read_cues("\u{feff}" + two_cues.replace("\n", "\r\n")) == read_cues(two_cues)
  expect read_cues(two_cues.replace("\n\n", "\n")) == read_cues(two_cues)
  expect read_cues(two_cues.replace("\n\n", "\n").trim_prefix("1\n")) == read_cues(two_cues)
}

test "a stray carriage return at the end of a line isn't one of the words" {
  expect read_cues(two_cues.replace("\n", "\r\r\n")) == read_cues(two_cues)
  expect read_cues("1 --> 2\n-->\r").map(cue => cue.words) == ["-->"]
}

test "a line with only a no-break space is blank" {
  expect read_cues(two_cues.replace("\n\n", "\n\u{a0}\n")) == read_cues(two_cues)
}

test "numbers are optional, and words may have an arrow" {
  expect read_cues("1 --> 2\nA --> B\n\n3 --> 4").map(cue => cue.words) == ["A --> B", ""]
}

test "a mistake is reported with its line, and nothing is skipped" {
  expect read_cues("Hello") fails Problem { line: 1, mistake: :no_times }
  expect read_cues("1\n0:01 -> 0:02\nHi") fails Problem { line: 2, mistake: :no_times }
  expect read_cues("1 --> 2\nHi\n\nthere") fails Problem { line: 4, mistake: :no_times }
  expect read_cues("1\n0:01 --> soon") fails Problem { line: 2, mistake: :unreadable_times }
  expect read_cues("soon --> 0:02") fails Problem { line: 1, mistake: :unreadable_times }
  expect read_cues("\n2 --> 2") fails Problem { line: 2, mistake: :backwards }
}

test "words on the line of the times are refused, and not taken for a position" {
  expect read_cues("0:01 --> 0:02 Hello there") fails Problem { line: 1, .. }
}

test "a year that ends a cue isn't the next one's number, where cues have none" {
  expect read_cues("0:01 --> 0:02\nIt was in\n1953\n0:03 --> 0:04\nHi").map(cue => cue.words)
    == ["It was in\n1953", "Hi"]
}

test "mistyped times don't become words, even with no blank line before them" {
  expect read_cues("1\n0:01 --> 0:02\nHi\n2\n0:63 --> 1:04\nHo") fails Problem {
    line: 5,
    mistake: :unreadable_times,
  }
}

test "two files that were joined, or one from an old Mac, read the same" {
  expect read_cues("\u{feff}{two_cues}".repeat(2)) == read_cues(two_cues) + read_cues(two_cues)
  expect read_cues(two_cues.replace("\n", "\r")) == read_cues(two_cues)
}

table Spoken | text: Str {
  word       | "tide"
  year       | "1953"
  speaker    | "Ann: hello"
  route      | "Oslo --> Varne"
  tides      | "Low 10:30 --> 11:45"
  lap_times  | "1:23.456 - 1:22.901"
}

table Ending      | text: Str {
  unix            | "\n"
  windows         | "\r\n"
  converted_twice | "\r\r\n"
  old_mac         | "\r"
}

// How another program might lay out a file. In a joined one, each cue has a byte order mark.
data Layout { has_numbers: Bool, has_blank_lines: Bool, is_joined: Bool, ending: Ending }

fn spoken_cues(drawn: [(Span, List<Spoken>)]) -> List<Cue> {
  drawn.map(((span, lines)) => Cue { span, words: lines.map(line => line.text).join("\n") })
}

fn times_of(cue: Cue) -> Text {
  "{timecode.write(cue.span.start)} --> {timecode.write(cue.span.end)}"
}

fn Layout.write(self, cues: [Cue]) -> Text {
  var text = ""
  for at, cue in cues {
    if @is_joined { text.add("\u{feff}") }
    if @has_numbers { text.add("{at + 101}\n") }
    text.add("{times_of(cue)}\n")
    if @has_numbers or @has_blank_lines or not cue.words.is_empty() { text.add("{cue.words}\n") }
    if @has_blank_lines { text.add("\n") }
  }

  text.replace("\n", @ending.text)
}

test "however a file is laid out, each cue has just its own times and words" (
  drawn: List<(Span, List<Spoken>)>,
  layout: Layout,
) {
  cues = spoken_cues(drawn)
  expect read_cues(layout.write(cues)) == cues
}

test "however a file is laid out, a slip in any cue's times is refused" (
  drawn: List<(Span, List<Spoken>)>,
  layout: Layout,
  stray: Spoken,
) {
  cues = spoken_cues(drawn[..min(drawn.size, 4)])
  for cue in cues {
    times = times_of(cue)
    for slip in ["{times} {stray.text}", "0:{times}", times.replace(",", ",,")] {
      expect read_cues(layout.write(cues).replace(times, slip)) fails Problem { .. }
    }
  }
}

// Returns the text with each character in turn left out, or changed for another.
fn slips_in(text: Str) -> List<Text> {
  var slips = List<Text>()
  for at in 0..text.size {
    for other in ["", " ", ";", "O", "=", "–"] { slips.push(text[..at] + other + text[at + 1..]) }
  }

  slips
}

test "however a file is laid out, no slip of one key turns a cue's times into words" {
  layout = Layout {
    has_numbers: each(true, false),
    has_blank_lines: each(true, false),
    is_joined: false,
    ending: :unix,
  }

  cues = [1000, 5000].map(start => Cue { span: Span { start, end: 7000 }, words: "tide" })
  times = times_of(cues[1])
  for slip in slips_in(times) + [times.replace(" --> ", " "), times.replace("-->", "to")] {
    text = layout.write(cues).replace(times, slip)
    found = read_cues(text) catch problem {
      expect text.lines()[problem.line - 1] == slip
      continue
    }

    expect found.map(cue => cue.words) == ["tide", "tide"]
  }
}

test "however a file is laid out, short times among the words stay there, unless a number is before" (
  drawn: List<(Span, List<Spoken>)>,
  layout: Layout,
) {
  line =
    each("10:30 --> 11:45", "9:00 -> noon", "10.30 --> 11.45", "3 --> 4", "10:30 --> 11:45–12:00")
  cues = spoken_cues(drawn).map(cue => Cue { ..cue, words: "{cue.words}\n{line}".trim() })
  text = layout.write(cues)
  if cues.any(cue => cue.words.contains("1953\n{line}")) {
    expect read_cues(text) fails Problem { .. }
  } else {
    expect read_cues(text) == cues
  }
}

test "times that lack the number or blank line that the other cues have are refused" {
  (has_numbers, has_blank_lines) = each((true, true), (true, false), (false, true))
  layout = Layout { has_numbers, has_blank_lines, is_joined: false, ending: :unix }
  (times, at) = (each("00:10:30,000 --> 00:11:45,000", "10:30:00 --> 11:45:00"), each(0, 1))
  var cues = List.filled_by(3, start => Cue { span: Span { start, end: 9 }, words: "tide" })
  cues[at].words.add("\n{times}")
  text = layout.write(cues)
  line = (text.lines().find(times) else panic("the line was written")) + 1
  expect read_cues(text) fails Problem { line, .. }
}

test "a file with no numbers can't have a blank line after one cue and none after another" {
  times = "00:00:01,000 --> 00:00:02,000"
  expect read_cues("{times}\nHi\n{times}\n\n{times}") fails Problem { line: 3, mistake: :unclear }
}

test "where a file's own times are short, short times are never taken for words" {
  expect read_cues("1 --> 2\nHi\n3 --> 4\nHo").map(cue => cue.words) == ["Hi", "Ho"]
  expect read_cues("0:01 --> 0:02\nHi\n0:03 -> 0:04") fails Problem { line: 3, .. }
  expect read_cues("1 --> 2\nHi\n10:30 --> 11:45\n\n3 --> 4") fails Problem { line: 3, .. }
}

test "whatever is typed stays one cue in the file" (pieces: List<Awkward>, rest: Text) {
  words = tidy(pieces.map(piece => piece.text).join("") + rest)
  cues = [
    Cue { span: Span { start: 0, end: 1 }, words },
    Cue { span: Span { start: 1, end: 2 }, words },
  ]
  expect read_cues(write_cues(cues)) == cues
}

test "any cues read back with their times, words and positions" (
  drawn: List<(Span, List<Awkward>, Bool)>,
) {
  cues = drawn.map(((span, pieces, is_placed)) => Cue {
    span,
    words: tidy(pieces.map(piece => piece.text).join("")),
    position: if is_placed { "X1:40 X2:600" } else { "" },
  })

  expect read_cues(write_cues(cues)) == cues
}

test "whatever can be pasted in reads the same once it's copied out" (pieces: List<Awkward>) {
  cues = read_cues("1 --> 2\n" + pieces.map(piece => piece.text).join("")) catch _ { return }
  expect read_cues(write_cues(cues)) == cues
}
