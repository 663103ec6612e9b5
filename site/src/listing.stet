// Which rows the table shows, and in what order. Nothing here feeds back into a cue's verdict.
import extra/data_table { FilterOption, Query, column }
import ./desk
import ./rules/film { Film }
import ./rules/reading { Remedy }

pub table Order | label: Str {
  film          | "Film order"
  worst_first   | "Worst first"
}

const by_urgency = "-urgency"

// Without a least time on screen, the worst are just the fastest. So Worst first is then the order
// of the Speed heading, and either one lights up the other.
fn sort_for(order: Order) -> Text {
  match order {
    :film => "at"
    :worst_first => if desk.standard.least == 0 { "-pace" } else { by_urgency }
  }
}

// Retime is only a choice with a least time on screen, or while it's still checked.
live can_filter_retime = desk.standard.least > 0 or @query.filter_values("remedy").has("retime")

live remedies = Remedy.all
  .filter(remedy => remedy != :retime or @can_filter_retime)
  .map(remedy => FilterOption { value: remedy.name, label: remedy.label })

live columns = [
  column("at", "No.", width: 60, searchable: false),
  column("times", "In, out", width: 100, has_data: false),
  column("words", "Subtitle", sortable: false),
  column("chart", "The cue and its silences", width: 420, has_data: false),
  column("pace", "Speed", width: 80, searchable: false),
  column("excess", "Must go", width: 96, searchable: false),
  column("remedy", "Remedy", filter: true, options: @remedies, width: 140, searchable: false),
  column("urgency", "Urgency", hidden: true, searchable: false),
]

var query = Query {}
pub var is_grouped = false

// Worst first is kept as a choice and not as a sort, since its sort changes with the least time.
var is_worst_first = false
live shown_query = if @is_worst_first { @query.with_sort(sort_for(:worst_first)) } else { @query }

pub live table = data_table.table(
  desk.arranged_by,
  cue => "{cue.at}",
  @columns,
  @shown_query,
  default_sort: sort_for(:film),
  is_paged: false,
  on.query: ask(value),
)

pub live grouping = data_table.grouping(@table, if @is_grouped { "remedy" } else { "" })

pub live order = Order.all.first_where(order => @table.sort?.text() == sort_for(order))

pub live can_rearrange =
  desk.are_rows_frozen and (@is_grouped or @order != Order.film or @query.is_filtered())

// Lets the rows take their new places, and goes back to the top, where the worst of them are.
pub fn rearrange() {
  desk.keep_words_and_unfreeze()
  Window.scroll_into_view(@table.top_id)
}

fn ask(next: Query) {
  rearrange()
  @query = next

  // Taking off a second sort can leave urgency, even if the least time has since been turned off.
  @is_worst_first = next.sort == sort_for(:worst_first) or next.sort == by_urgency
}

pub fn put_in(order: Order) { ask(@query.with_sort(sort_for(order))) }

// A search left over from the last film would hide the new one's cues.
pub fn open(film: Film) {
  desk.open(film)
  ask(@shown_query.unfiltered())
}

pub fn toggle_groups() {
  rearrange()
  @is_grouped = not @is_grouped
}

// Looks down the table from a cue, and then round from the top.
pub fn next_to_rewrite(from: Size) -> Size? {
  shown = @grouping.lines.filter_map(line => line.position())
  place = try shown.find(from)
  others = shown[place + 1..] + shown[..place]
  others.first_where(at => desk.verdicts[at].remedy == :rewrite)
}

// Puts the caret in a cue's words, first clearing any filter or fold that hides its row.
pub fn go_to(at: Size) {
  if not @table.positions.has(at) { @query = @query.unfiltered() }
  if @grouping.groups.first_where(group => group.is_folded and group.positions.has(at))
      is some(group) {
    @grouping.set_folded(group, false)
  }

  Window.reveal_row("cue-rows", @grouping.key_of(:row(at)))
  Window.focus("words-{at + 1}")
}
