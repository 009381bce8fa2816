// The check that the forces and their moments each add up to nothing.
import extra/data_table
import ../bench
import ../words/ledger

pub view Balance() {
  live lines = ledger.lines(bench.beam, bench.analysis.reactions)
  live columns = [
    data_table.column("name", "Force", sortable: false),
    data_table.column("force", "Upward, kN", sortable: false, numeric: true),
    data_table.column("at", "Acts at, m", sortable: false, numeric: true),
    data_table.column(
      "moment",
      "Moment about {ledger.pivot_name(bench.beam)}, kN·m",
      sortable: false,
      numeric: true,
    ),
  ]
  live table = data_table.table(@lines, line => line.name, @columns)

  <section class="panel stack" id="balance">
    <h2>"How the reactions balance the loads"</h2>
    <data_table.Table table={@table} label="Forces" cards={false}/>
    <small class="muted">
      "Counterclockwise is positive. Each piece of the spread load acts at its centroid, and the totals are added up before rounding."
    </small>
  </section>
}
