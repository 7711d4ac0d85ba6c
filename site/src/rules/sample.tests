import ./town { Town, one_way, two_way }

// A town that's small enough to work out by hand. Only two streets meet at D, so every round trip
// rides both of them or neither.
//
//     * --0-- A --5-- D
//     | \     |       |
//     2   3   1       6
//     |     \ |       |
//     C <-4-- B ------+
pub const hamlet = Town {
  corner_count: 5,
  streets: [
    two_way("*A", 1, "Zero"),
    two_way("AB", 2, "One"),
    two_way("*C", 3, "Two"),
    two_way("*B", 4, "Three"),
    one_way("BC", 5, "Four"),
    two_way("AD", 6, "Five"),
    two_way("DB", 7, "Six"),
  ],
}
