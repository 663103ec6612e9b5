// Tells the lines of an SRT file apart, and above all a cue's words from the next cue's times.
import unicode

pub const arrow = "-->"
pub const thin_arrow = "->"
pub const harmless_arrow = "→"
const clock_characters = ascii_set("0123456789:;,.")
const clock_marks = ascii_set(":;,.")
const full_times = "00:00:01,000 --> 00:00:03,500"

// An `unclear` line could be words or times, and a `stray` one is outside any cue.
pub type Role = blank | number | times | words | unclear | stray

// This is the rule for words and times. A line that looks like times begins the next cue, unless
// it's short and the times above it are written in full. Even then, a number straight before it
// could be the next cue's.
fn role_within_cue(line: Str, previous: Str, times_above: Str) -> Role {
  if not looks_like_times(line) { return :words }
  if not is_short(line) or full_times_in(times_above) == 0 { return :times }
  if number_in(previous) is none { :words } else { :unclear }
}

// Whether a line of a cue's words would read back as words. Times are always copied out in full.
pub fn stays_words(line: Str, previous: Str) -> Bool {
  role_within_cue(line, previous, full_times) == :words
}

// Goes down a file a line at a time.
pub type Reader {
  lines: [Str],
  roles: List<Role> = [],      // These are for the lines that have been read.
  cue_starts: List<Int> = [],  // These are the places of the lines that are times.
  has_numbers: Bool = false,
}

pub fn Reader.new(lines: [Str]) -> Reader { Reader { lines } }

pub fn Reader.next_role(edit self) -> Role {
  at = @roles.size
  role: Role = if @lines[at].is_blank() {
    :blank
  } else if @is_cue_number(at) {
    :number
  } else {
    @times_or_words(at)
  }

  if role == :number { @has_numbers = true }
  if role == :times { @cue_starts.push(at) }
  @roles.push(role)
  role
}

// A blank line or a number ends a cue.
fn Reader.is_within_cue(self) -> Bool { @roles.last() is some(:times | :words) }

fn Reader.times_or_words(self, at: Int) -> Role {
  if @is_within_cue() {
    role_within_cue(@lines[at], @lines[at - 1], @lines[@cue_starts[@cue_starts.size - 1]])
  } else if @lines[at].contains(arrow) {
    :times
  } else {
    :stray
  }
}

fn Reader.is_cue_number(self, at: Int) -> Bool {
  number = number_in(@lines[at]) else return false

  // Where cues have neither numbers nor blank lines, one may end with a year.
  is_expected = not @is_within_cue() or @has_numbers or number == @cue_starts.size + 1
  is_expected and at + 1 < @lines.size and @times_or_words(at + 1) == :times
}

// Returns the place of the first times that have no number or blank line before them, if other
// cues have one. Those might be words too, which only the whole file can show.
pub fn Reader.first_unannounced(self) -> Int? {
  if @cue_starts.is_empty() { return none }
  later = @cue_starts[1..]
  are_announced = @has_numbers or later.any(at => @roles[at - 1] == :blank)
  if are_announced { later.first_where(at => @roles[at - 1] is :times | :words) } else { none }
}

// This allows for slips, so that mistyped times are refused and don't become words.
fn looks_like_times(line: Str) -> Bool {
  (before, after) = unicode.trim(line).cut_text(thin_arrow)
  starts_with_digit = before.bytes.first() is some('0'..='9')
  if after is none {
    return starts_with_digit and full_times_in(line) > 1 and not line.contains(harmless_arrow)
  }

  from = unicode.trim(before.trim_suffix("-"))
  (starts_with_digit and from.bytes.all(byte => clock_characters.has(byte)))
    or full_times_in(line) > 0
}

// None of the line's times has more to it than 10:30 does.
fn is_short(line: Str) -> Bool { clock_sizes(line).all(size => size <= 2) }

fn full_times_in(line: Str) -> Int { clock_sizes(line).count(size => size >= 4) }

// Returns how many numbers each clock time has, which is 2 for 10:30, and 4 for 00:00:05,000.
fn clock_sizes(line: Str) -> List<Int> {
  var sizes = List<Int>(), at = 0
  while at < line.size {
    run = line.bytes[at..line.bytes.skip(at, clock_characters)]
    if run.has(':') or run.has(';') {
      sizes.push(run.split_in(clock_marks).count(number => not number.is_empty()))
    }

    at += run.size + 1
  }

  sizes
}

pub fn number_in(line: Str) -> Int? { unicode.trim(line).parse_digits(10) }
