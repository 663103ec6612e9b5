// Shot changes as text, with a time on each line.
import ./frames { Rate }
import ./pasted { lines_of }
import ./span { Time }
import ./timecode { Refusal }

pub data Problem { line: Int, why: Refusal }

pub fn Problem.message(self) -> Text { "Line {@line}: {advice(@why)}" }

table advice(why: Refusal) -> Str {
  :unreadable     => "write a shot change as 00:01:02,500, or in seconds as 62.5."
  :drop_frame     => "a semicolon means drop-frame timecode, which can't be read. Use non-drop."
  :no_rate        => "choose a frame rate to write a time as HH:MM:SS:FF."
  :frame_too_high => "the frame number is too high for this frame rate."
}

pub fn read(text: Str, rate: Rate = :off) -> List<Time> fails Problem {
  var shots = List<Time>()
  for index, line in lines_of(text) {
    if line.is_blank() { continue }
    shot = timecode.read(line, rate) catch why { fail Problem { line: index + 1, why } }
    shots.push(shot)
  }

  shots
}

pub fn write(shots: [Time]) -> Text { shots.map(timecode.write).join("\n") }
