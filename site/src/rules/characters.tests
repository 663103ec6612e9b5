test "spaces and punctuation are read, and a line break is a space" {
  expect count("Yes, I do.") == 10
  expect count("Yes,\nI do.") == 10
  expect count("  Yes,  \r\n I do. \n") == 10
  expect count("") == 0 and count(" \n") == 0
}

test "a character is what a reader sees as one" {
  expect count("cafe\u{301}") == 4
  expect count("\u{202b}Hi\u{200f}") == 2
  expect count("潮が満ちる") == 5
  expect count("👩‍👩‍👧") == 1
}

test "styling isn't read, but other brackets are" {
  expect count(`{\an8}<I>Low</I> <font color="red">tide</font>`) == 8
  expect count("1 < 2 > 0") == 9
  expect count("<sighs>") == 7
  expect count("<i") == 2
}

test "a tag that was never closed doesn't hide the words after it" {
  expect count("<i I never said that.</i>") == 21
}

test "the words split where the allowance runs out" {
  expect split_after("<i>Low tide</i>", 5) == ("<i>Low t", "ide</i>")
  expect split_after("été", 1) == ("é", "té")
  expect split_after("Low", 3) == ("Low", "")
}

test "a split loses nothing" (words: Text, allowed: u8) {
  (kept, excess) = split_after(words, allowed)
  expect "{kept}{excess}" == words
}

// Pieces of a cue's words, with an x for each character that a viewer sees.
table Piece           | text: Str            | seen: Str {
  word                | "tide"               | "xxxx"
  comma               | ","                  | "x"
  accented            | "e\u{301}"           | "x"
  family              | "👩‍👩‍👧"                 | "x"
  aside               | "<sighs>"            | "xxxxxxx"
  space               | " "                  | " "
  line_break          | "\n"                 | " "
  bold                | "<b>"                | ""
  underline_end       | "</u>"               | ""
  struck              | "<s>"                | ""
  font                | `<font color="red">` | ""
  placement           | `{\an8}`             | ""
  italic_cut_short    | "<i "                | "xx "
  font_cut_short      | `<font size="2"`     | "xxxxx xxxxxxxx"
  placement_cut_short | `{\an8`              | "xxxxx"
  long_aside          | "<I sigh>"           | "xx xxxxx"
  direction_mark      | "\u{200f}"           | ""
}

test "any mix of words, spaces and tags counts as what a viewer sees" (pieces: List<Piece>) {
  seen = pieces.map(piece => piece.seen).join("")
  expect count(pieces.map(piece => piece.text).join("")) == seen.words().list().join(" ").size
}

test "an entity counts as it's written" { expect count("&amp;") == 5 }
