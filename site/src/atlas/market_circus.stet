import ../rules/town { Town, one_way, two_way }
import ./district { Plan }
import ./point { Point }

pub const plan = Plan {
  town: Town {
    corner_count: 12,
    streets: [
      two_way("*A", 4, "Wall Street"),
      two_way("AB", 3, "North Parade"),
      two_way("BC", 4, "Abbey Road"),
      two_way("CD", 3, "East Parade"),
      two_way("DE", 4, "Tanner Row"),
      two_way("EF", 5, "Long Acre"),
      two_way("F*", 3, "Cart Lane"),
      two_way("*G", 2, "Corn Gate"),
      two_way("AH", 2, "Fish Gate"),
      two_way("CI", 3, "Wool Gate"),
      two_way("DJ", 2, "Salt Gate"),
      two_way("EJ", 1, "Pie Gate"),
      two_way("FK", 2, "Hop Gate"),
      one_way("GH", 1, "Fig Arc"),
      one_way("HI", 2, "Pear Arc"),
      one_way("IJ", 1, "Lime Arc"),
      one_way("JK", 2, "Quince Arc"),
      one_way("KG", 1, "Date Arc"),
    ],
  },
  corners: [
    Point(75, 350), Point(250, 95), Point(590, 65), Point(895, 170), Point(910, 490),
    Point(640, 620), Point(250, 595), Point(290, 345), Point(430, 205), Point(665, 250),
    Point(680, 435), Point(440, 475),
  ],
  parks: [Point(500, 340), Point(590, 150)],
}
