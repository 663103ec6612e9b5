// A pasted file may have one cue inside another, such as a sign that comes and goes during a line.
// Only the outer cues, which no earlier one outlasts, have any silence beside them.
import ./cue { Cue }
import ./span { Span }

// `outer` has the places of the outer cues. For each cue, `hosts` has the rank in `outer` of the
// one that it is, or is inside.
pub type Nesting {
  pub readonly cues: [Cue],
  pub readonly outer: List<Int>,
  pub readonly hosts: List<Int>,
}
  claim @hosts.size == @cues.size and is_nesting(@outer, @hosts, @cues)

spec fn is_nesting(outer: [Int], hosts: [Int], cues: [Cue]) -> Bool {
  hosts.size <= cues.size
    and (every rank in 0..outer.size {
      0 <= outer[rank] < hosts.size and hosts[outer[rank]] == rank
    })
    and (every at in 0..hosts.size {
      0 <= hosts[at] < outer.size
        and (outer[hosts[at]] == at or cues[at].span.end < cues[outer[hosts[at]]].span.end)
    })
    and (every at in 0..hosts.size {
      every rank in 0..outer.size { (outer[rank] <= at) == (rank <= hosts[at]) }
    })
    and every later in 0..outer.size {
      every earlier in 0..later { cues[outer[earlier]].span.end <= cues[outer[later]].span.end }
    }
}

pub fn Nesting.new(cues: [Cue]) -> Nesting {
  claim identical(result.cues, cues)

  var outer = List<Int>(), hosts = List<Int>()
  for at, cue in cues {
    is_inside = outer.last() is some(host) and cue.span.end < cues[host].span.end
    if not is_inside { outer.push(at) }
    hosts.push(outer.size - 1)
  }

  Nesting { cues, outer, hosts }
}

// Given an item for each cue, returns those of the outer cues.
pub fn Nesting.pick<T: Copy>(self, items: [T]) -> List<T> {
  proved require items.size == @cues.size

  @outer.map(at => items[at])
}

// Gives each outer cue its share, and leaves the others as they are.
pub fn Nesting.spread(self, shares: [Span]) -> List<Span> {
  proved require shares.size == @outer.size

  List.filled_by(@cues.size, at => {
    if @outer[@hosts[at]] == at { shares[@hosts[at]] } else { @cues[at].span }
  })
}
