// Cues as SubRip text.
import unicode
import ./cue { Cue }
import ./pasted { lines_of }
import ./span { Span }
import ./timecode

const arrow = "-->"
const thin_arrow = "->"
const harmless_arrow = "→"
const clock_characters = ascii_set("0123456789:;,.")
const clock_marks = ascii_set(":;,.")

pub table Mistake   | advice: Str {
  no_times          | "a cue should begin with its times, such as 00:00:01,000 --> 00:00:03,500."
  unreadable_times  | "write the times as 00:00:01,000 --> 00:00:03,500."
  words_after_times | "put a cue's words on the line below its times."
  unclear           | "if these are times, put a blank line before their cue. If they're words, write the arrow as →."
  backwards         | "this cue has to end after it starts."
}

pub data Problem { line: Int, mistake: Mistake }

pub fn Problem.message(self) -> Text { "Line {@line}: {@mistake.advice}" }

// Returns the cues in the order that they're written. Their numbers are ignored, and may be
// missing.
pub fn read_cues(text: Str) -> List<Cue> fails Problem {
  lines = lines_of(text)
  var cues = List<Cue>(), has_numbers = false, has_blank_lines = false

  // The line of times of the cue whose words are being read.
  var heading: Str? = none

  // The first line of times with no number or blank line before it.
  var unannounced: Int? = none
  for index, line in lines {
    // Where cues have neither numbers nor blank lines, one may end with a year.
    may_be_number = number_in(line) is some(number)
      and (heading is none or has_numbers or number == cues.size + 1)

    if line.is_blank() {
      heading = none
    } else if may_be_number and begins_cue(lines.get(index + 1) else "", heading) {
      heading = none
      has_numbers = true
    } else if begins_cue(line, heading) {
      if heading is not none {
        unannounced = unannounced else index + 1
      } else if not cues.is_empty() {
        has_blank_lines = true
      }

      cues.push(read_heading(line, index + 1))
      heading = line
    } else if heading is not none {
      if not stays_words(line, lines[index - 1]) {
        fail Problem { line: index + 1, mistake: :unclear }
      }

      edit words = cues[cues.size - 1].words
      words.add(if words.is_empty() { "{line}" } else { "\n{line}" })
    } else {
      at = if number_in(line) is not none and index + 1 < lines.size { index + 1 } else { index }
      fail Problem { line: at + 1, mistake: :no_times }
    }
  }

  if unannounced is some(line) and (has_numbers or has_blank_lines) {
    fail Problem { line, mistake: :unclear }
  }

  cues
}

pub fn write_cues(cues: [Cue]) -> Text {
  var blocks = List<Text>()
  for index, cue in cues {
    times = "{timecode.write(cue.span.start)} {arrow} {timecode.write(cue.span.end)} {cue.position}"
    blocks.push("{index + 1}\n{times.trim()}\n{cue.words}\n")
  }

  blocks.join("\n")
}

// Drops stray spaces from typed words, and changes whatever would split them into two cues.
pub fn tidy(typed: Str) -> Text {
  var lines = List<Text>()
  for line in typed.lines() {
    if line.is_blank() { continue }
    spaced = line.words().list().join(" ")
    lines.push(
      if stays_words(spaced, lines.last() else "") {
        spaced
      } else {
        spaced.replace(arrow, harmless_arrow).replace(thin_arrow, harmless_arrow)
      }
    )
  }

  lines.join("\n")
}

// Splits typed words where `ending` begins, which is the end of those words once they're tidied.
pub fn split_typed(typed: Str, ending: Str) -> (Str, Str) {
  var head = typed, unmatched = ending
  while not unmatched.is_empty() {
    if head.ends_with(thin_arrow) and unmatched.ends_with(harmless_arrow) {
      head = head.strip_suffix(arrow) else head.trim_suffix(thin_arrow)
      unmatched = unmatched.trim_suffix(harmless_arrow)
      continue
    }

    // Any other character was left as it is, turned into a space or dropped.
    last = head.next_back() else panic("the ending isn't from these words")
    if unmatched.strip_suffix("{last}") is some(rest) {
      unmatched = rest
    } else if last.is_space() {
      unmatched = unmatched.trim_suffix(" ")
    }
  }

  (head, typed[head.size..])
}

fn number_in(line: Str) -> Int? { unicode.trim(line).parse_digits(10) }

// With no blank line before it, a line begins a cue if it looks like times, unless they're short
// and the `heading` of the cue that it's in is written in full.
fn begins_cue(line: Str, heading: Str?) -> Bool {
  own = heading else return line.contains(arrow)
  looks_like_times(line) and not (is_short(line) and full_times_in(own) > 0)
}

// Whether a line is surely words, in a cue whose times are written in full. Short times that follow
// a number could be the next cue's.
fn stays_words(line: Str, previous: Str) -> Bool {
  not looks_like_times(line) or (is_short(line) and number_in(previous) is none)
}

// This allows for slips, so that mistyped times are refused and don't become words.
fn looks_like_times(line: Str) -> Bool {
  (before, after) = unicode.trim(line).cut_text(thin_arrow)
  starts_with_digit = before.bytes.first() is some('0'..='9')
  if after is none {
    return starts_with_digit and full_times_in(line) > 1 and not line.contains(harmless_arrow)
  }

  from = unicode.trim(before.trim_suffix("-"))
  (starts_with_digit and from.bytes.all(byte => clock_characters.has(byte)))
    or full_times_in(line) > 0
}

// None of the line's times has more to it than 10:30 does.
fn is_short(line: Str) -> Bool { clock_sizes(line).all(size => size <= 2) }

fn full_times_in(line: Str) -> Int { clock_sizes(line).count(size => size >= 4) }

// Returns how many numbers each clock time has, which is 2 for 10:30, and 4 for 00:00:05,000.
fn clock_sizes(line: Str) -> List<Int> {
  var sizes = List<Int>(), at = 0
  while at < line.size {
    run = line.bytes[at..line.bytes.skip(at, clock_characters)]
    if run.has(':') or run.has(';') {
      sizes.push(run.split_in(clock_marks).count(number => not number.is_empty()))
    }

    at += run.size + 1
  }

  sizes
}

fn read_heading(text: Str, line: Int) -> Cue fails Problem {
  (from, rest) = text.cut_text(arrow)
  (to, position) = (rest else "").trim().cut(' ')
  start = timecode.parse(from) else fail Problem { line, mistake: :unreadable_times }
  end = timecode.parse(to) else fail Problem { line, mistake: :unreadable_times }
  if end <= start { fail Problem { line, mistake: :backwards } }
  if not is_position(position else "") { fail Problem { line, mistake: :words_after_times } }
  Cue { span: Span { start, end }, words: "", position: position else "" }
}

// A position is a list of settings, such as X1:40 or align:start.
fn is_position(text: Str) -> Bool {
  text.words().list().all(setting => setting.cut(':') is (_, some(value)) and not value.is_empty())
}
