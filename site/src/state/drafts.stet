// What the player has drawn or typed in each shift, and not yet sent. It changes at every click, so
// it's kept apart from their moves.
import json { Json }
import storage
import ../rules/route_kind { RouteKind }
import ../rules/verdict { Minutes }
import ./saved { Posting }

pub data Draft {
  trip: List<Int> = [],
  delivery: List<Int> = [],
  minutes: Minutes? = none,
  round: List<Int> = [],
  // The round's stops are numbered as they're listed, with the customer after the parcels.
  stop_minutes: Map<Int, Minutes?> = Map(),
}

pub Draft is Json

// Each kind has its own, so a round trip that's half drawn survives a look at the delivery.
pub fn Draft.route(self, kind: RouteKind) -> edit List<Int> {
  match kind {
    :round_trip => @trip
    :plain_delivery => @delivery
    :full_round => @round
  }
}

data Drafts { shifts: Map<Text, Draft> = Map() }
Drafts is Json

live drafts = storage.slot("drafts", Drafts {})

pub fn get(posting: Posting) -> Draft { @drafts.value.shifts.get(posting.key()) else Draft {} }

pub fn change(posting: Posting, make_change: pure fn(edit Draft)) {
  @drafts.change(it => make_change(edit it.shifts.get_or_insert(posting.key(), Draft {})))
}

pub fn set_route(posting: Posting, kind: RouteKind, streets: [Int]) {
  change(posting, it => it.route(kind) = streets)
}
