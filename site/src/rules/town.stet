// A town is its corners and the streets between them. Both are known by their positions in the
// town's lists.

// Every route starts at this corner.
pub const depot = 0

pub type UsualMinutes = Int where 1 <= it <= 9

// A one-way street can only be ridden from `from` to `to`.
pub data Street { name: Text, from: Int, to: Int, minutes: UsualMinutes, is_one_way: Bool = false }

pub data Town { corner_count: Int, streets: List<Street> }

// Where a rider comes out after entering at `corner`, or none if they can't enter there.
pub fn Street.exit(self, corner: Int) -> Int? {
  if corner == @from { return @to }
  if corner == @to and not @is_one_way { return @from }
  none
}

// The corners other than the depot are lettered from A.
pub fn corner_letter(corner: Int) -> Text { "{Char(u8(Int('A') + corner - 1))}" }

pub fn corner_name(corner: Int) -> Text {
  if corner == depot { "the depot" } else { "corner {corner_letter(corner)}" }
}

// `ends` has a character for each of the street's corners, which is its letter or * for the depot.
pub fn two_way(ends: Str, minutes: UsualMinutes, name: Str) -> Street {
  Street { name, from: corner_of(ends[0]), to: corner_of(ends[1]), minutes }
}

pub fn one_way(ends: Str, minutes: UsualMinutes, name: Str) -> Street {
  Street { ..two_way(ends, minutes, name), is_one_way: true }
}

pub fn corner_of(letter: u8) -> Int {
  if letter == '*' { depot } else { Int(letter - 'A') + 1 }
}
