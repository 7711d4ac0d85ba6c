// How the page words the rules' values.
import ./rules/equation { Equation }
import ./rules/label { Label }
import ./rules/notebook { Notebook, Trip }
import ./rules/route { corners_of }
import ./rules/town { Street, Town, corner_letter, corner_name, depot }

pub fn lateness(trip: Trip) -> Text {
  if trip.late() == 0 { "on time" } else { "{trip.late()} late" }
}

// What the notebook made of the latest trip.
pub fn news(town: Town, notebook: Notebook) -> Text {
  var findings = List<Text>(), cleared = 0
  for street, inked in notebook.entries {
    entry = inked else continue
    if entry.trip_count != notebook.trips.size { continue }
    if entry.delay == 0 {
      cleared += 1
    } else {
      findings.push("{town.streets[street].name} +{entry.delay}")
    }
  }

  if cleared > 0 {
    findings.push(cleared.with_noun("clear street", "clear streets"))
  }

  if findings.is_empty() { "Nothing new is inked." } else { "Inked: {findings.join(", ")}." }
}

pub fn trips(count: Int) -> Text {
  if count == 0 { "no trips" } else { count.with_noun("trip", "trips") }
}

pub fn delay(minutes: Int) -> Text {
  if minutes == 0 { "clear" } else { "+{minutes}" }
}

fn label(known: Label) -> Text {
  match known {
    :unknown => "unknown"
    :penciled(minutes) => "{delay(minutes)} in pencil"
    :inked(minutes) | :revealed(minutes) => delay(minutes)
  }
}

pub fn labeled(count: Int, jam_count: Int) -> Text {
  "You've labeled {count.with_noun("jam", "jams")}, and there are {jam_count}."
}

pub fn wrong_end(customer: Int) -> Text { "The route has to end at {corner_name(customer)}." }

// Writes "this, that and the other".
pub fn list(names: [Text]) -> Text {
  if names.size < 2 { return names.join("") }
  "{names[..names.size - 1].join(", ")} and {names[names.size - 1]}"
}

pub fn ends(street: Street) -> Text {
  ways = if street.is_one_way { " only" } else { ", or back" }
  "{short_name(street.from)} to {short_name(street.to)}{ways}"
}

fn short_name(corner: Int) -> Text {
  if corner == depot { "Depot" } else { corner_letter(corner) }
}

pub fn sign(street: Street, known: Label) -> Text {
  way = if street.is_one_way { "one way from " } else { "" }
  span = "{way}{corner_name(street.from)} to {corner_name(street.to)}"
  "{street.name}, {span}: {street.minutes} min, {label(known)}"
}

pub fn way(town: Town, route: [Int]) -> Text {
  corners = corners_of(town, route) else panic("only a legal route is ridden")
  corners.map(short_name).join(" › ")
}

pub fn equation(town: Town, known: Equation) -> Text {
  terms = known.streets().map(street => (known.counts[street], town.streets[street].name))
  if terms.is_empty() {
    "No unknown street is left."
  } else {
    "{sum(terms)} = {signed(known.minutes)}"
  }
}

// The sum of trips that forced a street's entry. It's empty if the street isn't inked.
pub fn working(notebook: Notebook, street: Int) -> Text {
  entry = notebook.entries[street] else return ""
  text = sum(entry.working.map(term => (term.times, "trip {term.trip + 1}")))
  repeats = entry.working.sum(
    term => term.times * notebook.trips[term.trip].route.count(id => id == street)
  )
  if repeats == 1 or entry.delay == 0 { text } else { "({text}) ÷ {repeats}" }
}

// Writes "2 × this + that − the other", with whatever is added before whatever is subtracted.
fn sum(terms: [(Int, Text)]) -> Text {
  var text = ""
  for (times, name) in terms.sorted_by(term => term.0 < 0) {
    if times < 0 { text.add(" − ") } else if not text.is_empty() { text.add(" + ") }
    if times.abs() != 1 { text.add("{times.abs()} × ") }
    text.add(name)
  }

  text.trim()
}

fn signed(number: Int) -> Text {
  if number < 0 { "−{-number}" } else { "{number}" }
}

// `missing` is how much of a trip's lateness the labels on its streets don't account for.
pub fn fit(missing: Int) -> Text {
  if missing > 0 { return "Your labels leave {missing} min unexplained." }
  if missing < 0 {
    "Your labels add {-missing} min too many."
  } else {
    "Your labels fit this trip."
  }
}

// The delivery sets off at five.
pub fn clock(minutes: Int) -> Text { "{5 + minutes / 60}:{(minutes % 60).zero_pad(2)} pm" }

pub fn punctuality(late: Int) -> Text {
  if late == 0 { "To the minute!" } else { "{timing(late)}." }
}

pub fn timing(late: Int) -> Text {
  if late == 0 { return "on time" }
  "{late.abs().with_noun("minute", "minutes")} {if late > 0 { "late" } else { "early" }}"
}
