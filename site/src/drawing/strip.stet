// Where everything goes in a row's chart, from left to right.
import ../rules/shot_changes
import ../rules/span { Span, Time }
import ../rules/timecode { seconds }
import ../rules/verdict { Verdict }

pub const width = 400.0
const middle = width / 2.0

// Every chart shows the same length of film, so that rows can be compared by eye, unless its cue
// wouldn't fit with a margin on each side.
const usual_reach = 4000
const margin = 700

// About how wide a character of a label is.
const letter_width = 5.4

pub data Extent { left: F64, right: F64 }
pub data Label { x: F64, text: Text }
pub data Mark { extent: Extent, label: Label? }
pub data Shot { x: F64, label: Label? }
pub data Limit { x: F64, label: Label }

pub data Strip {
  cue: Mark,
  offer: Extent,
  others: List<Mark>,
  others_offers: List<Extent>,
  silences: List<Mark>,
  shots: List<Shot>,
  limit: Limit?,
  need: Mark,
  shortfall: Extent?,
  second_ticks: List<F64>,
}

pub fn Extent.width(self) -> F64 { @right - @left }

fn Extent.center(self) -> F64 { (@left + @right) / 2.0 }

// The part of the film that a chart shows.
type Scale { from: Int, to: Int }

fn Scale.around(cue: Verdict, earliest: Time?) -> Scale {
  center = (cue.span.start + cue.span.end) / 2
  left = min(cue.offer.start, earliest else cue.offer.start)
  right = max(cue.offer.end, cue.offer.start + cue.needed)
  reach = max(usual_reach, max(center - left, right - center) + margin)
  Scale { from: center - reach, to: center + reach }
}

fn Scale.x(self, time: Int) -> F64 {
  F64(time.clamp(@from, @to) - @from) * width / F64(@to - @from)
}

fn Scale.between(self, from: Int, to: Int) -> Extent { Extent { left: @x(from), right: @x(to) } }

fn Scale.extent(self, span: Span) -> Extent { @between(span.start, span.end) }

// `film` is every cue in film order, whatever the table is showing. `earliest` is the cue's
// earliest start, if that holds it back.
pub fn lay_out(cue: Verdict, film: [Verdict], shots: [Time], earliest: Time? = none) -> Strip {
  scale = Scale.around(cue, earliest)
  limit = earliest.map(time => Limit {
    x: scale.x(time),
    label: label_within(0.0, width, scale.x(time), "earliest"),
  })

  others = film.filter(
    other => other.at != cue.at and other.offer.end > scale.from and other.offer.start < scale.to
  )
  need_end = cue.offer.start + cue.needed

  Strip {
    cue: bar(scale.extent(cue.span), "{seconds(cue.span.length())} s"),
    offer: scale.extent(cue.offer),
    others: others.map(other => bar(scale.extent(other.span), "{other.number()}")),
    others_offers: others
      .filter(other => other.offer != other.span)
      .map(other => scale.extent(other.offer)),
    silences: silences(cue, film, scale),
    shots: shot_marks(cue.span, shots.filter(shot => scale.from < shot < scale.to), scale)
      .map(shot => make_way(shot, limit)),
    limit,
    need: need(cue, scale.between(cue.offer.start, need_end)),
    shortfall: if need_end > cue.offer.end { scale.between(cue.offer.end, need_end) } else { none },
    second_ticks: second_ticks(scale),
  }
}

// A bar's label goes inside it, if it fits.
fn bar(extent: Extent, text: Str) -> Mark {
  fits = extent.width() >= 2.0 * half_width(text)
  Mark { extent, label: if fits { Label { x: extent.center(), text } } else { none } }
}

fn need(cue: Verdict, extent: Extent) -> Mark {
  short = cue.needed - cue.offer.length()
  var text = "needs {seconds(cue.needed)} s"
  if short > 0 { text.add(", {seconds(short)} short") }
  Mark { extent, label: label_within(0.0, width, extent.center(), text) }
}

// Each silence's label keeps to its own half of the chart, so the two never collide.
fn silences(cue: Verdict, film: [Verdict], scale: Scale) -> List<Mark> {
  (start, end) = (cue.span.start, cue.span.end)

  // In a pasted file, a long cue may outlast several of those after it.
  busy_until = film[..cue.at].map(other => other.span.end).max() else 0
  before = silence(min(busy_until, end), start, scale, 0.0)
  is_outlasted = busy_until > end

  // A cue that lingers has left behind any that end with it.
  following = film[cue.at + 1..].first_where(other => other.span.end >= cue.offer.end)
  if following is some(next) and (next.span.start < end or not is_outlasted) {
    return [before, silence(end, next.span.start, scale, middle)]
  }

  if is_outlasted { return [before, silence(end, end, scale, middle)] }
  extent = scale.between(end, scale.to)
  [before, Mark { extent, label: label_within(middle, width, extent.center(), "no more cues") }]
}

fn silence(from: Time, to: Time, scale: Scale, half_start: F64) -> Mark {
  extent = scale.between(min(from, to), max(from, to))
  text = if to < from { "overlap {seconds(from - to)}" } else { seconds(to - from) }
  Mark { extent, label: label_within(half_start, half_start + middle, extent.center(), text) }
}

// Only the nearest shot change on each side can stop a stretch, so those are the ones measured.
fn shot_marks(span: Span, shots: [Time], scale: Scale) -> List<Shot> {
  before = shots.last_where(shot => shot <= shot_changes.inner_start(span))
  after = shots.first_where(shot => shot >= shot_changes.inner_end(span))
  shots.map(shot => {
    x = scale.x(shot)
    if before == shot {
      Shot { x, label: label_within(0.0, middle, x, shot_text("−", span.start - shot)) }
    } else if after == shot {
      Shot { x, label: label_within(middle, width, x, shot_text("+", shot - span.end)) }
    } else {
      Shot { x, label: none }
    }
  })
}

// The two share a lane, and it's the limit that stops the cue.
fn make_way(shot: Shot, limit: Limit?) -> Shot {
  (some(own), some(other)) = (shot.label, limit?.label) else return shot
  is_clear = (own.x - other.x).abs() >= half_width(own.text) + half_width(other.text)
  if is_clear { shot } else { Shot { ..shot, label: none } }
}

fn shot_text(sign: Str, distance: Int) -> Text {
  if distance <= 0 { "shot" } else { "shot {sign}{seconds(distance)}" }
}

// On a very long cue the ticks would run together, so it has none.
fn second_ticks(scale: Scale) -> List<F64> {
  first = max(0, scale.from.ceil_div(1000))
  count = scale.to / 1000 - first + 1
  if count > 100 {
    []
  } else {
    List.filled_by(count, tick => scale.x((first + tick) * 1000))
  }
}

fn label_within(left: F64, right: F64, x: F64, text: Str) -> Label {
  Label { x: x.clamp(left + half_width(text), right - half_width(text)), text }
}

fn half_width(text: Str) -> F64 { F64(text.char_count()) * letter_width / 2.0 + 2.0 }
