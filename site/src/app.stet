import ./views/chart { ChartKey }
import ./views/cue_table { CueTable }
import ./views/lead { Lead }
import ./views/masthead { Masthead }
import ./views/toolbar { Toolbar }

view Page() {
  <main>
    <Masthead/>
    <Lead/>
    <ChartKey/>
    <Toolbar/>
    <CueTable/>
  </main>
}
