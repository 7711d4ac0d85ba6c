// A round's promised times beside the real ones, in order of arrival.
import fields
import extra/data_table
import ../rules/town { Town }
import ../rules/verdict { Outcome }
import ../wording

pub data Arrival { stop: Text, promised: Int, real: Int }

pub Arrival is fields.Fields

pub view Arrivals(town: Town, outcome: Outcome) {
  live columns = [
    data_table.column("stop", "Stop", sortable: false),
    data_table.column("promised", "Promised", sortable: false),
    data_table.column("real", "Arrived", sortable: false),
  ]
  live rows = arrivals(town, outcome)
  live table = data_table.table(@rows, row => row.stop, @columns)

  <data_table.Table table={@table} label="Arrivals" cards={false} class="arrivals">
    view cell(row, field) {
      late = row.real - row.promised
      match field {
        "promised" => "{wording.clock(row.promised)}"
        "real" => {
          "{wording.clock(row.real)} "
          <b class={if late == 0 { "on-time" } else { "late" }}>
            {wording.timing(late)}
          </b>
        }
        else => "{row.stop}"
      }
    }
  </data_table.Table>
}

fn arrivals(town: Town, outcome: Outcome) -> List<Arrival> {
  var rows = List<Arrival>()
  for drop in outcome.drops {
    // A damaged save may have a street that isn't on the map.
    street = town.streets.get(drop.street) else continue
    rows.push(Arrival { stop: street.name, promised: drop.promised, real: drop.minutes })
  }

  (promised, real) = (outcome.promise.minutes, outcome.verdict.minutes)
  rows + [Arrival { stop: "Customer", promised, real }]
}
