// Cues as SubRip text, and shot changes as a time on each line.
import unicode
import ./cue { Cue }
import ./frames { Rate }
import ./span { Span, Time }
import ./timecode

const arrow = "-->"
const harmless_arrow = "→"
const carriage_return = ascii_set("\r")
const clock_characters = ascii_set("0123456789:,.")

pub table Mistake   | advice: Str {
  no_times          | "a cue should begin with its times, such as 00:00:01,000 --> 00:00:03,500."
  unreadable_times  | "write the times as 00:00:01,000 --> 00:00:03,500."
  words_after_times | "put a cue's words on the line below its times."
  backwards         | "this cue has to end after it starts."
  unreadable_shot   | "write a shot change as 00:01:02,500, or in seconds as 62.5."
  drop_frame        | "a semicolon means drop-frame timecode, which can't be read. Use non-drop."
  no_rate           | "choose a frame rate to write a time as HH:MM:SS:FF."
  frame_too_high    | "the frame number is too high for this frame rate."
}

pub data Problem { line: Int, mistake: Mistake }

pub fn Problem.message(self) -> Text { "Line {@line}: {@mistake.advice}" }

// Returns the cues in the order that they're written. Their numbers are ignored, and may be
// missing.
pub fn read_cues(text: Str) -> List<Cue> fails Problem {
  lines = lines_of(text)
  var cues = List<Cue>(), is_in_cue = false, has_numbers = false
  for index, line in lines {
    // Where cues have neither numbers nor blank lines, one may end with a year.
    may_be_number =
      number_in(line) is some(number) and (not is_in_cue or has_numbers or number == cues.size + 1)

    if line.is_blank() {
      is_in_cue = false
    } else if may_be_number and begins_cue(lines.get(index + 1) else "", is_in_cue) {
      is_in_cue = false
      has_numbers = true
    } else if begins_cue(line, is_in_cue) {
      cues.push(read_heading(line, index + 1))
      is_in_cue = true
    } else if is_in_cue {
      edit words = cues[cues.size - 1].words
      words.add(if words.is_empty() { "{line}" } else { "\n{line}" })
    } else {
      at = if number_in(line) is not none and index + 1 < lines.size { index + 1 } else { index }
      fail Problem { line: at + 1, mistake: :no_times }
    }
  }

  cues
}

pub fn write_cues(cues: [Cue]) -> Text {
  var blocks = List<Text>()
  for index, cue in cues {
    times = "{timecode.write(cue.span.start)} {arrow} {timecode.write(cue.span.end)} {cue.position}"
    blocks.push("{index + 1}\n{times.trim()}\n{cue.words}\n")
  }

  blocks.join("\n")
}

// Drops stray spaces from typed words, and changes whatever would split them into two cues.
pub fn tidy(typed: Str) -> Text {
  var lines = List<Text>()
  for line in typed.lines() {
    if line.is_blank() { continue }
    spaced = line.words().list().join(" ")
    lines.push(
      if begins_cue(spaced, true) { spaced.replace(arrow, harmless_arrow) } else { spaced }
    )
  }

  lines.join("\n")
}

// Splits typed words where `ending` begins, which is the end of those words once they're tidied.
pub fn split_typed(typed: Str, ending: Str) -> (Str, Str) {
  var head = typed, unmatched = ending
  while not unmatched.is_empty() {
    if head.ends_with(arrow) and unmatched.ends_with(harmless_arrow) {
      head = head.trim_suffix(arrow)
      unmatched = unmatched.trim_suffix(harmless_arrow)
      continue
    }

    // Any other character was left as it is, turned into a space or dropped.
    last = head.next_back() else panic("the ending isn't from these words")
    if unmatched.strip_suffix("{last}") is some(rest) {
      unmatched = rest
    } else if last.is_space() {
      unmatched = unmatched.trim_suffix(" ")
    }
  }

  (head, typed[head.size..])
}

pub fn read_shots(text: Str, rate: Rate = :off) -> List<Time> fails Problem {
  var shots = List<Time>()
  for index, line in lines_of(text) {
    if line.is_blank() { continue }
    shot = timecode.read(line, rate) catch refusal {
      fail Problem { line: index + 1, mistake: mistake_in_shot(refusal) }
    }

    shots.push(shot)
  }

  shots
}

table mistake_in_shot(refusal: timecode.Refusal) -> Mistake {
  :unreadable     => :unreadable_shot
  :drop_frame     => :drop_frame
  :no_rate        => :no_rate
  :frame_too_high => :frame_too_high
}

pub fn write_shots(shots: [Time]) -> Text { shots.map(timecode.write).join("\n") }

// A file that has been converted for Windows twice has two carriage returns on each line, and one
// from an old Mac has nothing else.
fn lines_of(text: Str) -> List<Str> {
  text.lines().flat_map(line => line.trim_end_chars(carriage_return).split('\r').list())
}

fn number_in(line: Str) -> Int? { unicode.trim(line).parse_digits(10) }

// Words may have an arrow in them. So without a blank line before it, a line only begins a cue if
// its arrow follows what looks like a clock time, even a mistyped one.
fn begins_cue(line: Str, is_in_cue: Bool) -> Bool {
  (before, some(_)) = line.cut_text(arrow) else return false
  not is_in_cue
    or (before.has(':') and unicode.trim(before).bytes.all(byte => clock_characters.has(byte)))
}

fn read_heading(text: Str, line: Int) -> Cue fails Problem {
  (from, rest) = text.cut_text(arrow)
  (to, position) = (rest else "").trim().cut(' ')
  start = timecode.parse(from) else fail Problem { line, mistake: :unreadable_times }
  end = timecode.parse(to) else fail Problem { line, mistake: :unreadable_times }
  if end <= start { fail Problem { line, mistake: :backwards } }
  if not is_position(position else "") { fail Problem { line, mistake: :words_after_times } }
  Cue { span: Span { start, end }, words: "", position: position else "" }
}

// A position is a list of settings, such as X1:40 or align:start.
fn is_position(text: Str) -> Bool {
  text.words().list().all(setting => setting.cut(':') is (_, some(value)) and not value.is_empty())
}
