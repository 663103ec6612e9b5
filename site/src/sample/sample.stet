// A made-up documentary, translated a little too faithfully.
import ../rules/film { Film }
import ../rules/shot_list
import ../rules/srt

const cues: Str = embed "cues.srt"
const shots: Str = embed "shots.txt"

pub fn documentary() -> Film {
  Film("The Tide Clerk", srt.read_cues(cues), shot_list.read(shots)) catch _ {
    panic("the sample has a mistake in it")
  }
}
