// What the table says about each cue.
import fields { Fields }
import ./characters { Counted }
import ./cue { Cue }
import ./film { Film, only_cue_changes }
import ./reading { Remedy }
import ./safety { are_safe }
import ./sharing { cure_the_most, readable }
import ./span { Span, Time }
import ./standard { Standard, is_enough }

part proofs/cutting

// This is more than the pace of any cue that reads in time.
const trouble_weight = reading.fastest * 10 + 1

pub data Verdict {
  key at: Size,  // The cue's place in film order.
  words: Text,
  span: Span,
  offer: Span,
  characters: Size,
  needed: Int,  // The time that it takes to read, or the least time on screen.
  pace: Int,    // Tenths of a character a second.
  excess: Int,  // The characters that must go, even with the offer.
  remedy: Remedy,
  is_too_brief: Bool,  // It has less than the least time on screen.
  urgency: Int,        // What Worst first sorts by.
}

pub Verdict is Fields

// `known` saves counting a cue's words again, if it has them at that cue's place. It never changes
// the answer.
pub fn judge(film: Film, standard: Standard, known: [Counted] = []) -> List<Verdict> {
  // Each row shows its own cue, and the very offer that a stretch would give it.
  claim result.size == film.cues.size
  claim every at in 0..result.size {
    (row, cue) = (result[at], film.cues[at])
    row.at == at and row.words == cue.words and row.span == cue.span
  }

  claim if film.offers(standard) returns offered {
    every at in 0..result.size { result[at].offer == offered[at] }
  }

  claim are_safe(offers_in(result), film.cues, film.shots, standard)
  claim cure_the_most(offers_in(result), film.cues, counts_in(result), film.shots, standard)

  claim every row in result {
    count = characters.count(row.words)
    row.characters == count
      and row.needed == max(standard.least, reading.time_to_read(count, standard.speed))
      and row.pace == reading.tenths_a_second(count, row.span)
      and row.remedy
        == reading.remedy(count, row.span, row.offer, standard.speed, least: standard.least)
      and row.excess
        == (if row.remedy == :retime {
          0
        } else {
          reading.excess(count, row.offer.length(), standard.speed)
        })
      and row.is_too_brief == (row.span.length() < standard.least)
  }

  counted = List.filled_by(film.cues.size, at => {
    words = film.cues[at].words
    if known.get(at) is some(same) and same.words == words { same } else { Counted(words) }
  })

  counts = counted.map(cue => cue.characters)
  prove if sharing.counts_of(film.cues) returns afresh { counts == afresh }
  offers = sharing.offers_by_count(film.cues, counts, film.shots, standard)
  rows = List.filled_by(film.cues.size, at => {
    Verdict(at, counted[at], film.cues[at].span, offers[at], standard)
  })

  prove offers_in(rows) == offers and counts_in(rows) == counts
  rows
}

spec fn offers_in(rows: [Verdict]) -> [Span] { rows.map(row => row.offer) }

spec fn counts_in(rows: [Verdict]) -> [Size] { rows.map(row => row.characters) }

pub fn Verdict.new(
  at: Size,
  counted: Counted,
  span: Span,
  offer: Span,
  standard: Standard,
) -> Verdict {
  require offer.covers(span)

  // Nobody is told to rewrite a cue with nothing to cut, or to cut one that needn't be rewritten.
  claim (result.remedy == :rewrite) == (result.excess > 0)

  // A cue is in trouble just when its row shows why: a speed that's over the limit, or "too brief".
  claim (result.remedy != :leave) == (result.pace > standard.speed * 10 or result.is_too_brief)

  // Sorting by urgency puts all of those above the rest, and then goes by speed.
  claim (result.remedy != :leave) == (result.urgency > standard.speed * 10)
  claim result.urgency == result.pace + (if result.remedy == :leave { 0 } else { trouble_weight })

  (count, speed) = (counted.characters, standard.speed)
  pace = reading.tenths_a_second(count, span)
  remedy = reading.remedy(count, span, offer, speed, least: standard.least)
  Verdict {
    at,
    words: counted.words,
    span,
    offer,
    characters: count,
    needed: standard.time_needed(count),
    pace,
    excess: if remedy == :retime { 0 } else { reading.excess(count, offer.length(), speed) },
    remedy,
    is_too_brief: span.length() < standard.least,
    urgency: if remedy == :leave { pace } else { pace + trouble_weight },
  }
}

// Returns the earliest start of each cue that it holds back. `verdicts` are the film's, whatever
// their words now are.
pub fn holding_limits(film: Film, verdicts: [Verdict], standard: Standard) -> Map<Int, Time> {
  if standard.most_early is none { return Map() }
  counts = List.filled_by(film.cues.size, at => verdicts[at].characters)
  sharing.holding_limits(film.cues, counts, film.shots, standard)
}

pub fn Verdict.number(self) -> Int { @at + 1 }

pub fn Verdict.is_too_fast(self) -> Bool { @remedy != :leave }

pub fn Verdict.pace_text(self) -> Text { "{@pace / 10}.{@pace % 10}" }

pub data Tally { cues: Int, to_stretch: Int, to_rewrite: Int, to_retime: Int, excess: Int }

pub fn tally(verdicts: [Verdict]) -> Tally {
  Tally {
    cues: verdicts.size,
    to_stretch: verdicts.count(verdict => verdict.remedy == :stretch),
    to_rewrite: verdicts.count(verdict => verdict.remedy == :rewrite),
    to_retime: verdicts.count(verdict => verdict.remedy == :retime),
    excess: verdicts.sum(verdict => verdict.excess),
  }
}

pub fn Tally.too_fast(self) -> Int { @to_stretch + @to_rewrite + @to_retime }
