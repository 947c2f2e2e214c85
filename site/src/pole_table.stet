// A row for each pole, which shows what it adds to the integral.
import fields
import extra/data_table

import ./bench
import ./complex { Complex }
import ./notation
import ./reading { Role, Term }
import ./wording

data Row {
  pole: Text,
  place: Text,
  order: Int,
  winding: Text,
  role: Role,
  residue: Text,
  adds: Text,
}

Row is fields.Fields

fn row_for(term: Term) -> Row {
  Row {
    pole: term.pole.name,
    place: notation.decimal(Complex.at(term.pole.at)),
    order: term.pole.order,
    winding: wording.winding(term.winding),
    role: term.role(),
    residue: notation.decimal(term.pole.residue.rounded(), digits: 3),
    adds: term.adds().map(notation.briefly) else "?",
  }
}

pub view PoleTable() {
  live adds_title = if bench.is_on_line { "Adds to the loop" } else { "Adds 2πi·n·R" }
  live columns = [
    data_table.column("pole", "Pole", sortable: false),
    data_table.column("winding", "Winding n", sortable: false),
    data_table.column("residue", "Residue R", sortable: false, numeric: true),
    data_table.column("adds", @adds_title, sortable: false, numeric: true),
  ]
  live rows = bench.reading.terms.map(row_for).sorted_by(row => row.pole)
  live table = data_table.table(@rows, row => row.pole, @columns)

  <data_table.Table
    table={@table}
    label="Poles"
    class="poles"
    cards={false}
    empty={
      if bench.is_on_line {
        "This function has no poles."
      } else {
        "This function has no poles, so every closed path gives 0."
      }
    }
  >
    view cell(row, field) {
      match field {
        "pole" => {
          <b class.enclosed={row.role == :enclosed}>{row.pole}</b>
          <span class="muted">
            " at {row.place}" if row.order > 1 { ", order {row.order}" }
          </span>
        }
        "winding" => {
          <b class.enclosed={row.role == :enclosed} class.blamed={row.role == :blamed}>
            {row.winding}
          </b>
        }
        else => "{@table.cell_text(row, field)}"
      }
    }
  </data_table.Table>
}
