// What the player has drawn or typed in each shift, and not yet sent. It changes at every click, so
// it's kept apart from their moves.
import json { Json }
import storage
import ../rules/verdict { Minutes }
import ./saved { Posting }

pub data Draft {
  trip: List<Int> = [],
  delivery: List<Int> = [],
  minutes: Minutes? = none,
  round: List<Int> = [],
  // The round's stops are numbered as they're listed, with the customer after the parcels.
  stop_minutes: Map<Int, Minutes?> = Map(),
}

pub Draft is Json

data Drafts { shifts: Map<Text, Draft> = Map() }
Drafts is Json

live drafts = storage.slot("drafts", Drafts {})

pub fn get(posting: Posting) -> Draft { @drafts.value.shifts.get(posting.key()) else Draft {} }

pub fn change(posting: Posting, make_change: pure fn(edit Draft)) {
  @drafts.change(it => make_change(edit it.shifts.get_or_insert(posting.key(), Draft {})))
}
