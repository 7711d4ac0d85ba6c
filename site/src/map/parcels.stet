import icons { Icon }
import ../atlas/curbside { parcel_places }
import ../atlas/district { Plan }
import ./pin { Pin }

pub view Parcels(plan: Plan, streets: [Int], customer: Int) {
  live places = parcel_places(plan, streets, customer)

  for i, street in streets key street {
    <Pin plan={plan} at={@places[i]}>
      <span class="parcel" role="img" aria-label="Parcel on {plan.town.streets[street].name}">
        <Icon name={icons.gift}/>
      </span>
    </Pin>
  }
}
