// Cues as SubRip text. line_roles.stet has the rule for which lines are times and which are words.
import ./cue { Cue }
import ./line_roles { Reader, arrow, number_in }
import ./pasted { lines_of }
import ./span { Span }
import ./timecode

pub table Mistake   | advice: Str {
  no_times          | "a cue should begin with its times, such as 00:00:01,000 --> 00:00:03,500."
  unreadable_times  | "write the times as 00:00:01,000 --> 00:00:03,500."
  words_after_times | "put a cue's words on the line below its times."
  unclear           | "if these are times, put a blank line before their cue. If they're words, write the arrow as →."
  backwards         | "this cue has to end after it starts."
}

pub data Problem { line: Int, mistake: Mistake }

pub fn Problem.message(self) -> Text { "Line {@line}: {@mistake.advice}" }

// Returns the cues in the order that they're written. Their numbers are ignored, and may be
// missing.
pub fn read_cues(text: Str) -> List<Cue> fails Problem {
  lines = lines_of(text)
  var cues = List<Cue>(), reader = Reader(lines)
  for index, line in lines {
    match reader.next_role() {
      :blank | :number => {}
      :times => cues.push(read_times(line, index + 1))
      :words => {
        edit words = cues[cues.size - 1].words
        words.add(if words.is_empty() { "{line}" } else { "\n{line}" })
      }
      :unclear => fail Problem { line: index + 1, mistake: :unclear }
      :stray => {
        // After a number, it's the next line that should have had the times.
        at = if number_in(line) is not none and index + 1 < lines.size { index + 1 } else { index }
        fail Problem { line: at + 1, mistake: :no_times }
      }
    }
  }

  if reader.first_unannounced() is some(at) { fail Problem { line: at + 1, mistake: :unclear } }
  cues
}

pub fn write_cues(cues: [Cue]) -> Text {
  var blocks = List<Text>()
  for index, cue in cues {
    times = "{timecode.write(cue.span.start)} {arrow} {timecode.write(cue.span.end)} {cue.position}"
    blocks.push("{index + 1}\n{times.trim()}\n{cue.words}\n")
  }

  blocks.join("\n")
}

// Returns a cue that has no words yet.
fn read_times(text: Str, line: Int) -> Cue fails Problem {
  (from, rest) = text.cut_text(arrow)
  (to, position) = (rest else "").trim().cut(' ')
  start = timecode.parse(from) else fail Problem { line, mistake: :unreadable_times }
  end = timecode.parse(to) else fail Problem { line, mistake: :unreadable_times }
  if end <= start { fail Problem { line, mistake: :backwards } }
  if not is_position(position else "") { fail Problem { line, mistake: :words_after_times } }
  Cue { span: Span { start, end }, words: "", position: position else "" }
}

// A position is a list of settings, such as X1:40 or align:start.
fn is_position(text: Str) -> Bool {
  text.words().list().all(setting => setting.cut(':') is (_, some(value)) and not value.is_empty())
}
