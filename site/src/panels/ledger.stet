// The notebook's page, which has a line for each street. Pencil marks stay on the map.
import fields
import extra/data_table
import ../state/game { game }
import ../state/saved
import ../wording

pub data Line { street: Text, delay: Int?, working: Text }

pub Line is fields.Fields

pub view Ledger(game: game) {
  live columns = [
    data_table.column("street", "Street", width: 118),
    data_table.column("delay", "Delay", width: 84),
    data_table.column("working", "Forced by", sortable: false),
  ]
  live lines = List.filled_by(game.town.streets.size, id => Line {
    street: game.town.streets[id].name,
    delay: game.notebook.delay(id),
    working: wording.working(game.notebook, id),
  })

  live table =
    data_table.table(@lines, line => line.street, @columns, default_sort: "street", is_paged: false)

  <label>
    <input
      type="checkbox"
      role="switch"
      checked={saved.subtracts}
      on.change={saved.set_subtracts(checked)}
    />
    "Do the subtraction for me"
  </label>
  <p class="muted">
    if saved.subtracts {
      "A street is inked only when the totals force its delay. A working may rely on streets that were inked before it."
    } else {
      "The notebook only clears trips that ran on time. The rest is up to you and your pencil."
    }
  </p>
  <data_table.Table table={@table} label="Notebook" cards={false} class="ledger">
    view cell(line, field) {
      match (field, line.delay) {
        ("delay", none) => <span class="muted">"?"</span>
        ("delay", some(0)) => <span class="on-time">"clear"</span>
        ("delay", some(delay)) => <b class="late">"+{delay}"</b>
        else => "{@table.cell_text(line, field)}"
      }
    }
  </data_table.Table>
}
