// What the browser keeps between visits.
import json { Json }
import storage
import ../atlas/district { District }
import ../rules/progress { Progress, Ride }

pub type Day = Int where 1 <= it <= 99_999

// A district's jams are dealt afresh for each day.
pub data Posting { district: District, day: Day }
pub Posting is Json

pub fn Posting.key(self) -> Text { "{@district.name}-{@day}" }

pub fn Posting.link(self) -> Href { "?district={@district.name}&day={@day}" }

pub fn Posting.seed(self) -> Int { 1000 * @day + Int(@district) }

// No two shifts are dealt from one seed, or saved in one place.
pub proof fn postings_are_kept_apart(a: Posting, b: Posting) {
  require a != b
  claim a.seed() != b.seed()
  claim a.key() != b.key()
}

data Career {
  shifts: Map<Text, Progress> = Map(),
  latest: Posting = Posting { district: :wicket, day: 1 },
  subtracts: Bool = true,
}

Career is Json

// Every day in this district that's begun and not finished, once each and lowest first.
fn Career.days_under_way(self, district: District) -> List<Day> {
  claim every day: Day {
    result.has(day)
      == (@shifts.get(Posting { district, day }.key()) is some(shift)
        and shift.outcome is none
        and (shift.routes.size > 0
          or shift.out.size > 0
          or shift.marks.size > 0
          or shift.had_hint
          or shift.handed_in is not none))
  }

  claim every i in 1..result.size { result[i - 1] < result[i] }

  var days = List<Day>()
  for key, shift in @shifts {
    invariant every listed: Day {
      place = Posting { district, day: listed }.key()
      days.has(listed) == (not _rest.has(place) and @shifts.get(place)?.is_under_way() == true)
    }

    invariant days.all_distinct(listed => listed)

    day = day_of(key, district) else continue
    if shift.is_under_way() { days.push(day) }
  }

  days.sorted()
}

// The day in this district that's saved under `key`.
fn day_of(key: Str, district: District) -> Day? {
  claim every day: Day { (result == day) == (key == Posting { district, day }.key()) }

  (_, number) = key.cut('-')
  day = try Day.of(try number?.to_int())
  if key == Posting { district, day }.key() { day } else { none }
}

live career = storage.slot("career", Career {}, from_text: read_career)

fn read_career(text: Str) -> Career? {
  var kept = json.try_decode<Career>(text) else (salvage(text) catch _ { return none })
  kept.shifts.retain((_, shift) => shift.has_possible_times())
  for _, edit shift in kept.shifts { shift.settle_par() }
  kept
}

// Keeps each shift and setting that can be read, so that one damaged part doesn't cost the rest.
fn salvage(text: Str) -> Career {
  save = json.parse(text)
  var kept = Career {}
  for member in save.at("shifts").entries() {
    kept.shifts[member.name] = json.try_decode<Progress>(member.value.json()) else continue
  }

  if json.try_decode<Posting>(save.at("latest").json()) is some(posting) { kept.latest = posting }
  if save.at("subtracts").as_bool() is some(is_on) { kept.subtracts = is_on }
  kept
}

// The shift in which the player last made a move.
pub live latest = @career.value.latest

// Whether the notebook subtracts trips, or leaves that to the player.
pub live subtracts = @career.value.subtracts

pub fn set_subtracts(is_on: Bool) { @career.change(it => it.subtracts = is_on) }

pub fn progress(posting: Posting) -> Progress {
  @career.value.shifts.get(posting.key()) else Progress()
}

// `make_change` is given the newest save, and runs again if another tab saves meanwhile. So it may
// not read a var, a live value or a helper's parameter, and callers copy those to locals first.
pub fn change<R: Owned>(posting: Posting, make_change: pure fn(edit Progress) -> R) -> R {
  @career.change(it => {
    it.latest = posting
    make_change(edit it.shifts.get_or_insert(posting.key(), Progress()))
  })
}

// This isn't a move of the player's, so the home page goes on opening the same shift.
pub fn bring_in(posting: Posting, ride: Ride) {
  @career.change(it => {
    if edit it.shifts.get(posting.key()) is some(shift) { shift.bring_in(ride) }
  })
}

// The first day in this district whose shift isn't over.
pub fn next_posting(district: District) -> Posting {
  var posting = Posting { district, day: 1 }
  while progress(posting).is_over() { posting.day += 1 }
  posting
}

pub fn days_under_way(district: District) -> List<Day> { @career.value.days_under_way(district) }

// It's none until a shift there is over.
pub fn most_stamps(district: District) -> Int? {
  var counts = List<Int>()
  for key, shift in @career.value.shifts {
    if key.starts_with("{district.name}-") and shift.outcome is some(outcome) {
      counts.push(outcome.stamps().size)
    }
  }

  counts.max()
}
