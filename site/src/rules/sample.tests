import ./old_hand { repertoire }
import ./puzzle { Puzzle }
import ./shift { Shift }
import ./town { Town, one_way, two_way }

// A town that's small enough to work out by hand. Only two streets meet at D, so every round trip
// rides both of them or neither.
//
//     * --0-- A --5-- D
//     | \     |       |
//     2   3   1       6
//     |     \ |       |
//     C <-4-- B ------+
pub const hamlet = Town {
  corner_count: 5,
  streets: [
    two_way("*A", 1, "Zero"),
    two_way("AB", 2, "One"),
    two_way("*C", 3, "Two"),
    two_way("*B", 4, "Three"),
    one_way("BC", 5, "Four"),
    two_way("AD", 6, "Five"),
    two_way("DB", 7, "Six"),
  ],
}

// The customer is at B. That's usually 3 minutes by way of A, but today it's 7, and 4 straight
// there.
pub fn hamlet_shift() -> Shift {
  puzzle = Puzzle(hamlet, [0, 4, 0, 0, 0, 0, 0], repertoire(hamlet)) else panic("it can be solved")
  Shift { puzzle, customer: 2 }
}
