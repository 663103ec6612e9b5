import ./helpers { cue_of }

fn titled(title: Str) -> Film { Film(title, [cue_of(0, 1000)], []) }

// With only three titles, a change often changes nothing.
type Title = ebb | flood | slack
type Step = open(Title) | undo | redo

test "Undo and Redo walk along a plain list of the films so far" (steps: List<Step>) {
  var session = Session(titled("ebb")), at = 0
  var titles: List<Title> = [:ebb]
  for step in steps {
    match step {
      :open(title) => {
        session.advance(titled(title.name))
        if title != titles[at] {
          at += 1
          titles.truncate(at)
          titles.push(title)
        }
      }
      :undo => {
        session.undo()
        at = max(0, at - 1)
      }
      :redo => {
        session.redo()
        at = min(titles.size - 1, at + 1)
      }
    }

    expect session.film == titled(titles[at].name)
    expect session.can_undo() == (at > 0) and session.can_redo() == (at < titles.size - 1)
  }
}

test "Undo goes back 200 steps" {
  var session = Session(titled("0"))
  for step in 1..=201 { session.advance(titled("{step}")) }
  for _ in 0..200 { session.undo() }
  expect session.film.title == "1" and not session.can_undo()
}
