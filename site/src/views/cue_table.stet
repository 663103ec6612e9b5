import extra/data_table
import ../listing
import ./cells { Cell }

pub view CueTable() {
  <data_table.Table table={listing.table} label="Cues" class="cues" cell={Cell}/>
}
