// What becomes of the words that she types into a cue.
import ./line_roles { arrow, harmless_arrow, stays_words, thin_arrow }

const byte_order_mark = "\u{feff}"

// Drops stray spaces from typed words, and changes whatever would split them into two cues.
pub fn tidy(typed: Str) -> Text { Tidied(typed).words }

// Splits typed words where `ending` begins, which is the end of those words once they're tidied.
pub fn split_typed(typed: Str, ending: Str) -> (Str, Str) {
  // This covers pasted words too, which aren't tidied until she changes them.
  at = if typed.ends_with(ending) {
    typed.size - ending.size
  } else {
    origins = Tidied(typed).origins
    origins[origins.size - ending.size]
  }

  (typed[..at], typed[at..])
}

// Tidied words, and for each of their bytes, the place in the typed words that it came from.
data Tidied { words: Text = "", origins: List<Int> = [] }

fn Tidied.new(typed: Str) -> Tidied {
  var tidied = Tidied {}, previous = ""
  var start = if typed.starts_with(byte_order_mark) { byte_order_mark.size } else { 0 }
  for line in typed[start..].split('\n') {
    if not line.is_blank() {
      spaced = line.words().list().join(" ")
      if not tidied.words.is_empty() { tidied.add("\n", start - 1) }
      tidied.add_line(line, start, stays_words(spaced, previous))
      previous = spaced
    }

    start += line.size + 1
  }

  tidied
}

fn Tidied.add_line(edit self, line: Str, start: Int, keeps_arrows: Bool) {
  end = start + line.trim_end().size
  var rest = line.trim()
  while not rest.is_empty() {
    (size, kept) = first_piece(rest, keeps_arrows)
    @add(kept, end - rest.size)
    rest = rest[size..]
  }
}

fn Tidied.add(edit self, text: Str, origin: Int) {
  @words.add(text)
  @origins.grow_by(text.size, origin)
}

// Returns the size of the space, arrow or character that a trimmed line goes on with, and what's
// kept in its place. Of a run of spaces, only the last is kept.
fn first_piece(rest: Str, keeps_arrows: Bool) -> (Int, Str) {
  if rest[0].is_space() {
    return (1, if rest[1].is_space() { "" } else { " " })
  }

  if not keeps_arrows {
    if rest.starts_with(arrow) { return (arrow.size, harmless_arrow) }
    if rest.starts_with(thin_arrow) { return (thin_arrow.size, harmless_arrow) }
  }

  character = rest.first_chars(1)
  (character.size, character)
}
