// How the page words the rules' values.
import ./rules/label { Label }
import ./rules/notebook { Notebook, Trip }
import ./rules/town { Street, Town, corner_name }

pub fn lateness(trip: Trip) -> Text {
  if trip.late() == 0 { "on time" } else { "{trip.late()} late" }
}

// What the notebook made of the latest trip.
pub fn news(town: Town, notebook: Notebook) -> Text {
  var findings = List<Text>(), cleared = 0
  for street, inked in notebook.entries {
    entry = inked else continue
    if entry.trip_count != notebook.trips.size { continue }
    if entry.delay == 0 {
      cleared += 1
    } else {
      findings.push("{town.streets[street].name} +{entry.delay}")
    }
  }

  if cleared > 0 {
    findings.push(cleared.with_noun("clear street", "clear streets"))
  }

  if findings.is_empty() { "Nothing new is inked." } else { "Inked: {findings.join(", ")}." }
}

pub fn label(known: Label) -> Text {
  delay = if known.is_jam() { "+{known.delay()}" } else { "clear" }
  match known {
    :unknown => "unknown"
    :penciled(_) => "{delay} in pencil"
    :inked(_) => delay
  }
}

pub fn sign(street: Street, known: Label) -> Text {
  way = if street.is_one_way { "one way from " } else { "" }
  ends = "{way}{corner_name(street.from)} to {corner_name(street.to)}"
  "{street.name}, {ends}: {street.minutes} min, {label(known)}"
}
