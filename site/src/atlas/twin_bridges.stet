import ../rules/town { Town, two_way }
import ./district { Plan }
import ./point { Point }

pub const plan = Plan {
  town: Town {
    corner_count: 12,
    streets: [
      two_way("*A", 3, "Rope Walk"),
      two_way("*C", 2, "Inn Street"),
      two_way("*E", 2, "Dye Lane"),
      two_way("AB", 3, "Weir Road"),
      two_way("AC", 4, "Castle Hill"),
      two_way("BC", 2, "Otter Row"),
      two_way("CD", 3, "Reed Row"),
      two_way("DE", 2, "Ferry Road"),
      two_way("BF", 4, "Old Bridge"),
      two_way("DJ", 3, "New Bridge"),
      two_way("FG", 2, "Swan Street"),
      two_way("FH", 3, "Eel Lane"),
      two_way("GI", 3, "Vine Street"),
      two_way("HI", 1, "Toll Yard"),
      two_way("HJ", 2, "Pike Lane"),
      two_way("IK", 4, "Elm Grove"),
      two_way("JK", 3, "Barge Way"),
      two_way("GH", 4, "Heron Hill"),
    ],
  },
  corners: [
    Point(75, 345), Point(125, 100), Point(375, 120), Point(290, 335), Point(385, 540),
    Point(120, 590), Point(640, 150), Point(890, 85), Point(715, 345), Point(930, 335),
    Point(640, 545), Point(890, 595),
  ],
  river: [Point(470, -60), Point(510, 130), Point(480, 330), Point(520, 540), Point(490, 740)],
  parks: [Point(215, 460), Point(795, 455)],
}
