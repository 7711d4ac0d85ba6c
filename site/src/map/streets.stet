import ../atlas/district { Plan }
import ../rules/label { Label }

pub view Streets(plan: Plan, labels: [Label], parcels: [Int]) {
  for street in parcels {
    <path class="has-parcel" d={line(plan, street)}/>
  }
  for street in 0..plan.town.streets.size {
    <path class="curb" d={line(plan, street)}/>
  }
  for id, street in plan.town.streets key id {
    is_jam = labels[id].is_certain() and labels[id].is_jam()
    <path class="road" class.clear={labels[id] == :inked(0)} class.jam={is_jam} d={line(plan, id)}/>
    if is_jam {
      <path class="cars" d={line(plan, id)}/>
      <path class="windshields" d={line(plan, id)}/>
    }
    if street.is_one_way { <OneWayArrows plan={plan} street={id}/> }
    (start, end) = plan.name_line(id)
    <text
      class="name"
      transform="translate({start.toward(end, 0.5).svg()}) rotate({start.heading(end).degrees()})"
    >
      {street.name}
    </text>
  }
}

view OneWayArrows(plan: Plan, street: Int) {
  (from, to) = plan.ends(street)

  for i, fraction in [0.26, 0.74] key i {
    <path
      class="one-way"
      d="M-11 -2.5H1V-7.5L12 0L1 7.5V2.5H-11Z"
      transform="translate({from.toward(to, fraction).svg()}) rotate({from.heading(to).degrees().to_fixed(0)})"
    />
  }
}

fn line(plan: Plan, street: Int) -> Text {
  (from, to) = plan.ends(street)
  "M{from.svg()}L{to.svg()}"
}
