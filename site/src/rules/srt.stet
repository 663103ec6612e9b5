// Cues as SubRip text. line_roles.stet has the rule for which lines are times and which are words.
import ./cue { Cue }
import ./line_roles { Reader, arrow, harmless_arrow, number_in, stays_words, thin_arrow }
import ./pasted { lines_of }
import ./span { Span }
import ./timecode

pub table Mistake   | advice: Str {
  no_times          | "a cue should begin with its times, such as 00:00:01,000 --> 00:00:03,500."
  unreadable_times  | "write the times as 00:00:01,000 --> 00:00:03,500."
  words_after_times | "put a cue's words on the line below its times."
  unclear           | "if these are times, put a blank line before their cue. If they're words, write the arrow as →."
  backwards         | "this cue has to end after it starts."
}

pub data Problem { line: Int, mistake: Mistake }

pub fn Problem.message(self) -> Text { "Line {@line}: {@mistake.advice}" }

// Returns the cues in the order that they're written. Their numbers are ignored, and may be
// missing.
pub fn read_cues(text: Str) -> List<Cue> fails Problem {
  lines = lines_of(text)
  var cues = List<Cue>(), reader = Reader(lines)
  for index, line in lines {
    match reader.next_role() {
      :blank | :number => {}
      :times => cues.push(read_times(line, index + 1))
      :words => {
        edit words = cues[cues.size - 1].words
        words.add(if words.is_empty() { "{line}" } else { "\n{line}" })
      }
      :unclear => fail Problem { line: index + 1, mistake: :unclear }
      :stray => {
        // After a number, it's the next line that should have had the times.
        at = if number_in(line) is not none and index + 1 < lines.size { index + 1 } else { index }
        fail Problem { line: at + 1, mistake: :no_times }
      }
    }
  }

  if reader.first_unannounced() is some(at) { fail Problem { line: at + 1, mistake: :unclear } }
  cues
}

pub fn write_cues(cues: [Cue]) -> Text {
  var blocks = List<Text>()
  for index, cue in cues {
    times = "{timecode.write(cue.span.start)} {arrow} {timecode.write(cue.span.end)} {cue.position}"
    blocks.push("{index + 1}\n{times.trim()}\n{cue.words}\n")
  }

  blocks.join("\n")
}

// Drops stray spaces from typed words, and changes whatever would split them into two cues.
pub fn tidy(typed: Str) -> Text {
  var lines = List<Text>()
  for line in typed.lines() {
    if line.is_blank() { continue }
    spaced = line.words().list().join(" ")
    lines.push(
      if stays_words(spaced, lines.last() else "") {
        spaced
      } else {
        spaced.replace(arrow, harmless_arrow).replace(thin_arrow, harmless_arrow)
      }
    )
  }

  lines.join("\n")
}

// Splits typed words where `ending` begins, which is the end of those words once they're tidied.
pub fn split_typed(typed: Str, ending: Str) -> (Str, Str) {
  var head = typed, unmatched = ending
  while not unmatched.is_empty() {
    if head.ends_with(thin_arrow) and unmatched.ends_with(harmless_arrow) {
      head = head.strip_suffix(arrow) else head.trim_suffix(thin_arrow)
      unmatched = unmatched.trim_suffix(harmless_arrow)
      continue
    }

    // Any other character was left as it is, turned into a space or dropped.
    last = head.next_back() else panic("the ending isn't from these words")
    if unmatched.strip_suffix("{last}") is some(rest) {
      unmatched = rest
    } else if last.is_space() {
      unmatched = unmatched.trim_suffix(" ")
    }
  }

  (head, typed[head.size..])
}

// Returns a cue that has no words yet.
fn read_times(text: Str, line: Int) -> Cue fails Problem {
  (from, rest) = text.cut_text(arrow)
  (to, position) = (rest else "").trim().cut(' ')
  start = timecode.parse(from) else fail Problem { line, mistake: :unreadable_times }
  end = timecode.parse(to) else fail Problem { line, mistake: :unreadable_times }
  if end <= start { fail Problem { line, mistake: :backwards } }
  if not is_position(position else "") { fail Problem { line, mistake: :words_after_times } }
  Cue { span: Span { start, end }, words: "", position: position else "" }
}

// A position is a list of settings, such as X1:40 or align:start.
fn is_position(text: Str) -> Bool {
  text.words().list().all(setting => setting.cut(':') is (_, some(value)) and not value.is_empty())
}
