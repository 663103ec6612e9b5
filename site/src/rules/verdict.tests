import ./helpers { Beat, cues_of, shots_of }

test "counts from before a rewrite, or from another film, change no verdict" (
  beats: List<Beat>,
  other_beats: List<Beat>,
  at: u8,
  words: Text,
) {
  var film = Film("", cues_of(beats, :apart), shots_of(beats, :apart))
  known = cues_of(if each(true, false) { beats } else { other_beats }, :apart)
    .map(cue => Counted(cue.words))
  if not beats.is_empty() { film.reword(Int(at) % beats.size, words) }
  standard = Standard { speed: 11, gap: 80 }
  expect judge(film, standard, known: known) == judge(film, standard)
}
