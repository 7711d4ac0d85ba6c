// How the page words the rules' values.
import ./rules/notebook { Notebook, Trip }
import ./rules/town { Town }

pub fn lateness(trip: Trip) -> Text {
  if trip.late() == 0 { "on time" } else { "{trip.late()} late" }
}

// What the notebook made of the latest trip.
pub fn news(town: Town, notebook: Notebook) -> Text {
  var findings = List<Text>(), cleared = 0
  for street, inked in notebook.entries {
    entry = inked else continue
    if entry.trip_count != notebook.trips.size { continue }
    if entry.delay == 0 {
      cleared += 1
    } else {
      findings.push("{town.streets[street].name} +{entry.delay}")
    }
  }

  if cleared > 0 {
    findings.push(cleared.with_noun("clear street", "clear streets"))
  }

  if findings.is_empty() { "Nothing new is inked." } else { "Inked: {findings.join(", ")}." }
}
