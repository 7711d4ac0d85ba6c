import ../rules/town { Town, two_way }
import ./district { Plan }
import ./point { Point }

pub const plan = Plan {
  town: Town {
    corner_count: 8,
    streets: [
      two_way("*A", 3, "Mill Lane"),
      two_way("*B", 2, "High Street"),
      two_way("*C", 3, "Duck Walk"),
      two_way("AB", 2, "Bell Row"),
      two_way("BC", 1, "Well Yard"),
      two_way("AD", 4, "Church Road"),
      two_way("BE", 3, "The Green"),
      two_way("CF", 4, "Orchard Way"),
      two_way("DE", 2, "Kiln Row"),
      two_way("EF", 2, "Plum Alley"),
      two_way("DG", 5, "Manor Drive"),
      two_way("FG", 4, "Hay Lane"),
    ],
  },
  corners: [
    Point(100, 350), Point(310, 115), Point(370, 345), Point(290, 575), Point(620, 95),
    Point(650, 325), Point(610, 580), Point(905, 370),
  ],
  parks: [Point(490, 220), Point(750, 350)],
}
