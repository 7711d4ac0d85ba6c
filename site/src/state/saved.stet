// What the browser keeps between visits.
import json { Json }
import storage
import ../atlas/district { District }
import ../rules/progress { Progress }

pub type Day = Int where 1 <= it <= 99_999

// Each district has different jams on each day.
pub data Posting { district: District, day: Day }

pub fn Posting.key(self) -> Text { "{@district.name}-{@day}" }

pub fn Posting.seed(self) -> Int { 1000 * @day + Int(@district) }

data Career { shifts: Map<Text, Progress> = Map(), subtracts: Bool = true }
Career is Json

live career = storage.slot("career", Career {})

// Whether the notebook subtracts trips, or leaves that to the player.
pub live subtracts = @career.value.subtracts

pub fn set_subtracts(is_on: Bool) { @career.change(it => it.subtracts = is_on) }

pub fn progress(posting: Posting) -> Progress {
  @career.value.shifts.get(posting.key()) else Progress()
}

pub fn change(posting: Posting, make_change: pure fn(edit Progress)) {
  @career.change(it => make_change(edit it.shifts.get_or_insert(posting.key(), Progress())))
}
