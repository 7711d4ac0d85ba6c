import ./town { depot }

// A round trip is sent for its total, and either of the others ends the shift. "The round" always
// means the full round.
pub type RouteKind = round_trip | plain_delivery | full_round

// The corner where a route of this kind has to end.
pub fn RouteKind.finish(self, customer: Int) -> Int {
  match self {
    :round_trip => depot
    :plain_delivery | :full_round => customer
  }
}
