test "a bare number is seconds, whatever the frame rate" (rate: Rate) {
  expect read("250", rate: rate) == [250_000]
}

test "shot changes read back" (shots: List<Time>) { expect read(write(shots)) == shots }

test "a mistake is reported with its line, and blank lines are counted" {
  expect read("1\n\nlater") fails Problem { line: 3, why: :unreadable }
}
