// What a viewer has to read in a cue's words.
import unicode

// Counts letters, punctuation and the spaces between words. Styling such as <i> isn't read, and a
// line break counts as a space, so that breaking a line elsewhere never changes the count.
pub fn count(words: Str) -> Size { offsets(words).size }

// Words with their count, which is slow to work out for a whole film.
pub type Counted { pub readonly words: Text, pub readonly characters: Size }
  claim @characters == count(@words)

pub fn Counted.new(words: Str) -> Counted { Counted { words, characters: count(words) } }

// Splits the words after the first `allowed` characters that count.
pub fn split_after(words: Str, allowed: Int) -> (Str, Str) {
  at = offsets(words).get(allowed) else words.size
  (words[..at], words[at..])
}

// Returns the byte at which each counted character begins.
fn offsets(words: Str) -> List<Int> {
  var found = List<Int>(), next = 0, styling_end = 0
  var waiting_space: Int? = none
  for character in unicode.graphemes(words) {
    at = next
    next += character.size
    if at >= styling_end { styling_end = at + (styling_size(words[at..]) else 0) }
    if at < styling_end or is_invisible(character) { continue }

    if not character.is_blank() {
      if waiting_space.take() is some(space) { found.push(space) }
      found.push(at)
    } else if not found.is_empty() {
      waiting_space = at
    }
  }

  found
}

// Arabic and Hebrew subtitles are full of direction marks, which nobody sees.
fn is_invisible(character: Str) -> Bool {
  unicode.trim_where(character, unicode.is_default_ignorable).is_empty()
}

// Returns the size of the tag that the text begins with, such as </i> or {\an8}. Other words in
// angle brackets are there to be read.
fn styling_size(text: Str) -> Int? {
  if text.starts_with(`{\`) { return (try enclosed(text, "\{", "}")).size + 2 }

  tag = try enclosed(text, "<", ">")
  (name, rest) = (tag.strip_prefix("/") else tag).cut(' ')
  has_words = rest is some(settings) and not settings.is_blank() and not settings.has('=')
  if has_words or name.lower_ascii() is not ("i" | "b" | "u" | "s" | "font") { return none }
  tag.size + 2
}

// Returns what's in the brackets that the text begins with, unless another pair opens first.
fn enclosed(text: Str, open: Str, close: Str) -> Str? {
  (inside, some(_)) = (try text.strip_prefix(open)).cut_text(close) else return none
  if inside.contains(open) { none } else { inside }
}
