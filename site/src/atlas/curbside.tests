import ../rules/shift { across_town }
import ./district { District }

// The sizes here are in pixels, as measured on a phone that's 320 by 568.
test "parcels on any three streets are clear of every sign and corner, and of each other" {
  set_time_limit(120s)
  flat = each(District.all).plan()
  (plan, map_width) = each((flat.upright(), 307.0), (copy flat, 555.0))
  customer = each(across_town(plan.town))
  (pixel, count) = (plan.size.x / map_width, plan.town.streets.size)
  var boxes = plan.corners.map(place => (place, Point(26.5, 26.5)))
  boxes.push((plan.corners[depot], Point(32.5, 32.5)))
  boxes.push((plan.corners[customer].plus(Point(19, -19), pixel), Point(24.5, 24.5)))
  for street in 0..count { boxes.push((plan.middle(street), Point(30, 20.5))) }

  by_name = List.filled_by(count, id => id).sorted_by(id => plan.town.streets[id].name[..])
  for third in 0..count {
    for second in 0..third {
      for first in 0..second {
        var taken = copy boxes
        for at in parcel_places(plan, [first, second, third].map(i => by_name[i]), customer) {
          expect taken.all(((center, size)) => {
            (at.x - center.x).abs() >= pixel * (8.0 + size.x / 2.0)
              or (at.y - center.y).abs() >= pixel * (8.0 + size.y / 2.0)
          })

          taken.push((at, Point(16, 16)))
        }
      }
    }
  }
}
