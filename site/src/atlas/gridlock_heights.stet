import ../rules/town { Town, one_way, two_way }
import ./district { Plan }
import ./point { Point }

pub const plan = Plan {
  town: Town {
    corner_count: 16,
    streets: [
      two_way("AB", 3, "Crown Street"),
      two_way("BC", 2, "Opera Street"),
      two_way("CD", 3, "Summit Road"),
      one_way("EF", 2, "Bank Street"),
      one_way("FG", 3, "Mint Street"),
      two_way("GH", 2, "Tower Street"),
      two_way("IJ", 3, "Union Street"),
      one_way("LK", 2, "Press Street"),
      two_way("*M", 2, "Canal Street"),
      two_way("MN", 4, "Foundry Road"),
      two_way("NO", 3, "Rail Street"),
      two_way("AE", 2, "Ash Ave"),
      two_way("EI", 1, "Bay Ave"),
      two_way("I*", 2, "Box Ave"),
      two_way("BF", 1, "Elm Ave"),
      one_way("FJ", 2, "Fir Ave"),
      two_way("JM", 1, "Gum Ave"),
      one_way("GC", 2, "Ivy Ave"),
      two_way("KG", 1, "Oak Ave"),
      two_way("KN", 2, "Palm Ave"),
      two_way("DH", 1, "Pine Ave"),
      two_way("HL", 2, "Teak Ave"),
      two_way("LO", 2, "Yew Ave"),
      two_way("JK", 3, "Park Street"),
    ],
  },
  corners: [
    Point(95, 600), Point(115, 85), Point(375, 80), Point(635, 85), Point(895, 80), Point(105, 255),
    Point(370, 250), Point(630, 255), Point(900, 250), Point(100, 430), Point(365, 425),
    Point(630, 430), Point(905, 425), Point(360, 605), Point(635, 600), Point(905, 605),
  ],
  parks: [Point(500, 340), Point(770, 515)],
}
