import ./helpers { Beat, Spacing, cues_of, shots_of }

test "counts from before a rewrite, or from another film, change no verdict" (
  beats: List<Beat>,
  other_beats: List<Beat>,
  at: u8,
  words: Text,
) {
  var film = Film("", cues_of(beats, :apart), shots_of(beats, :apart))
  known = cues_of(if each(true, false) { beats } else { other_beats }, :apart)
    .map(cue => Counted(cue.words))
  if not beats.is_empty() { film.reword(Int(at) % beats.size, words) }
  standard = Standard { speed: 11, gap: 80 }
  expect judge(film, standard, known: known) == judge(film, standard)
}

test "stretching every cue cures those that were told to stretch, and asks no more of the rest" (
  beats: List<Beat>,
  speed: Speed,
) {
  spacing = each(Spacing.apart, :overlapping, :together)
  film = Film("", cues_of(beats, spacing), shots_of(beats, spacing))
  standard = Standard { speed, gap: each(0, 84) }
  before = judge(film, standard)
  after = judge(film.stretched(Set.of(before.map(row => Int(row.at))), standard), standard)
  for at, row in before {
    if row.remedy == :stretch {
      expect after[at].remedy == :leave and after[at].span == row.offer
    } else {
      expect after[at] == row
    }
  }
}
