// The list of stretches, with the formulas for each.
import fields
import extra/data_table
import ../bench
import ../probe
import ../statics/stretch { Stretch }
import ../words/formula { Notation }
import ../words/numbers

data Row { from: Int, to: Int, stretch: Text, shear: Text, moment: Text }
Row is fields.Fields

fn row_for(stretch: Stretch, notation: Notation) -> Row {
  Row {
    from: stretch.from,
    to: stretch.to,
    stretch: "{numbers.meters(stretch.from)} to {numbers.meters(stretch.to)} m",
    shear: formula.shear(stretch, notation),
    moment: formula.moment(stretch, notation),
  }
}

pub view Formulas() {
  var notation = Notation.decimals
  live rows = bench.analysis.stretches.map(stretch => row_for(stretch, @notation))
  live columns = [
    data_table.column("stretch", "Stretch", sortable: false),
    data_table.column("shear", "Shear V, kN", sortable: false),
    data_table.column("moment", "Moment M, kN·m", sortable: false),
  ]
  live table = data_table.table(@rows, row => row.stretch, @columns)

  <section class="panel stack" id="formulas">
    <header class="row">
      <h2>"A formula for each stretch"</h2>
      <div class="segmented end" role="group" aria-label="Notation">
        for choice in Notation.all {
          <button class="small" aria-pressed={@notation == choice} on.click={@notation = choice}>
            {choice.label}
          </button>
        }
      </div>
    </header>
    <data_table.Table table={@table} label="Stretches">
      view cell(row, field) {
        match field {
          "shear" => <Formula text={row.shear}/>
          "moment" => <Formula text={row.moment}/>
          else => <span class.at-cut={probe.position is some(cm) and row.from <= cm <= row.to}>
            {row.stretch}
          </span>
        }
      }
    </data_table.Table>
    <small class="muted">
      <i>"x"</i>" is in meters from the beam's left end. Sagging is positive."
    </small>
  </section>
}

view Formula(text: Str) {
  <span class="formula">
    for i, piece in text.split('x').list() key i {
      if i > 0 { <i>"x"</i> }
      "{piece}"
    }
  </span>
}
