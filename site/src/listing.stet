// Which rows the table shows, and in what order. Nothing here feeds back into a cue's verdict.
import extra/data_table { column }
import ./desk

pub table Order | label: Str    | sort: Str {
  film          | "Film order"  | "at"
  worst_first   | "Worst first" | "-pace"
}

const columns = [
  column("at", "No.", width: 64, searchable: false),
  column("times", "In, out", width: 116, has_data: false),
  column("words", "Subtitle", sortable: false),
  column("chart", "The cue and its silences", width: 420, has_data: false),
  column("pace", "Speed", width: 88, searchable: false),
  column("excess", "Must go", width: 104, searchable: false),
  column("remedy", "Remedy", filter: true, width: 140, searchable: false),
]

pub live table = data_table.table(
  desk.verdicts,
  cue => "{cue.at}",
  columns,
  default_sort: Order.film.sort,
  is_paged: false,
)

pub live order = Order.all.first_where(order => @table.sort?.text() == order.sort)

pub fn put_in(order: Order) { @table.sort_by_each(data_table.read_sorts(order.sort)) }

pub var is_grouped = false
pub live grouping = data_table.grouping(@table, if @is_grouped { "remedy" } else { "" })

pub fn toggle_groups() { @is_grouped = not @is_grouped }
