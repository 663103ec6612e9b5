import ./helpers { Awkward }

test "typed times only lose their arrow where they wouldn't be read as words" {
  expect tidy("10:30 --> 11:45\n2\n10:30 --> 11:45") == "10:30 --> 11:45\n2\n10:30 → 11:45"
  expect tidy("00:00:05,000 -> 00:00:06,000") == "00:00:05,000 → 00:00:06,000"
}

test "the end of the tidied words is found among stray spaces and arrows" {
  expect split_typed(" Low  tide \n", "ide") == (" Low  t", "ide \n")
  expect split_typed("Low tide ", "") == ("Low tide ", "")
  expect split_typed("0:05 --> 0:06", "06") == ("0:05 --> 0:", "06")
  expect split_typed("0:05 --> 0:06", "5 → 0:06") == ("0:0", "5 --> 0:06")
}

fn legible(words: Str) -> List<Char> {
  words
    .replace("-->", "→")
    .replace("->", "→")
    .char_list()
    .filter(letter => not "{letter}".is_blank())
}

test "typed words split between the same letters as tidied ones" (
  pieces: List<Awkward>,
  rest: Text,
) {
  typed = pieces.map(piece => piece.text).join("") + rest
  tidied = tidy(typed)
  for size in 0..=min(tidied.size, 60) {
    ending = tidied.last_bytes(size)
    (head, tail) = split_typed(typed, ending)
    expect "{head}{tail}" == typed and legible(tail) == legible(ending)
    expect split_typed(tidied, ending).1 == ending
  }
}
