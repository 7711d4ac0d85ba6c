import ../rules/town { Town, one_way, two_way }
import ./district { Plan }
import ./point { Point }

pub const plan = Plan {
  town: Town {
    corner_count: 18,
    streets: [
      two_way("AB", 2, "Gull Rise"),
      two_way("BC", 3, "Fort Road"),
      two_way("CD", 2, "Tar Lane"),
      two_way("DE", 3, "Cliff Road"),
      two_way("*F", 1, "Cod Street"),
      two_way("FG", 2, "Tea Street"),
      two_way("GH", 3, "Rum Street"),
      two_way("HI", 2, "Net Street"),
      two_way("*A", 2, "Fog Hill"),
      two_way("BF", 2, "Oar Row"),
      two_way("CG", 1, "Keel Row"),
      two_way("DH", 2, "Jib Row"),
      two_way("EI", 2, "Mast Hill"),
      two_way("*J", 3, "Cork Lane"),
      one_way("FK", 1, "Eel Way"),
      one_way("LG", 2, "Crab Way"),
      two_way("HM", 1, "Ray Way"),
      two_way("JK", 2, "Salt Street"),
      two_way("KL", 3, "Silk Street"),
      two_way("LM", 2, "Old Quay"),
      two_way("MI", 4, "Long Quay"),
      two_way("JN", 2, "Coal Yard"),
      two_way("KN", 3, "Ice Yard"),
      two_way("NO", 2, "Dock Road"),
      two_way("LO", 1, "The Slip"),
      two_way("OP", 5, "Iron Bridge"),
      two_way("PQ", 2, "Isle Walk"),
      two_way("QI", 4, "Toll Bridge"),
      one_way("MP", 3, "Lift Bridge"),
    ],
  },
  corners: [
    Point(70, 275), Point(90, 80), Point(300, 65), Point(510, 90), Point(720, 60), Point(920, 100),
    Point(275, 250), Point(480, 275), Point(695, 235), Point(915, 290), Point(85, 470),
    Point(295, 430), Point(495, 455), Point(700, 410), Point(195, 620), Point(425, 625),
    Point(705, 615), Point(920, 545),
  ],
  river: [
    Point(550, 750), Point(565, 610), Point(620, 530), Point(705, 512), Point(810, 465),
    Point(915, 418), Point(1070, 400),
  ],
  parks: [Point(390, 170), Point(185, 355), Point(830, 640)],
}
