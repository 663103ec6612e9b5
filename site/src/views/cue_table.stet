import extra/data_table
import ../listing
import ./cells { Cell }
import ./group_heading { GroupHeading }

pub view CueTable() {
  <data_table.Table table={listing.table} label="Cues" cards={false} class="cues" id="cue-rows">
    view body() { <Lines/> }
  </data_table.Table>
}

view Lines() {
  for index, line in listing.grouping.lines key listing.grouping.key_of(line) row_height 76 {
    match line {
      :heading(place) => if listing.grouping.groups.get(place) is some(group) {
        <GroupHeading group={group}/>
      }
      :row(position) => if listing.table.row_at(position) is some(row) {
        <data_table.TableRow
          table={listing.table}
          index={index}
          row={row}
          cell={Cell}
          id="cue-{position + 1}"
        />
      }
    }
  }
}
