// How long a rider takes to cross the map. That depends only on the number of streets, so watching
// never shows where they were held up.
import ./route { max_streets }

const time_to_set_off = 700ms
const time_a_street = 220ms
const time_to_call_back = 3s

// A rider who has been out for this long is brought in by any tab.
pub const overdue_after = 6s

pub fn delivery_time(street_count: Size) -> Duration {
  time_to_set_off + time_a_street * street_count
}

pub fn round_trip_time(street_count: Size) -> Duration {
  // Otherwise another tab would show the total while the rider could still be called back.
  claim if street_count <= max_streets { result < overdue_after }

  max(delivery_time(street_count), time_to_call_back)
}
