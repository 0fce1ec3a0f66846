// The twelve streets of the inspector's round, from the gentlest to the hardest. The first six each
// bring in one idea. rules/plan.stet explains how a plan is drawn.
import ../rules/plan { read_plan }
import ../rules/street { Capacity, Street }

pub data Stop { name: Text, advice: Text, draw: Capacity, plan: Text }

pub fn Stop.street(self) -> Street {
  read_plan(@plan, draw: @draw) catch _ { panic("a plan is misdrawn") }
}

pub const stops: List<Stop> = [
  Stop {
    name: "Tap Lane",
    advice: "Someone has opened a hydrant. Fill in every pipe so that what arrives at each "
      + "junction equals what leaves or is used. Start at the tower: its 8 units have to go "
      + "somewhere.",
    draw: 3,
    plan: """
      [8]  9   (1)  5   (1)
       .        6        .
      (1)  3   (1H) 2   (1)
      """,
  },
  Stop {
    name: "Meter Row",
    advice: "A brass meter has been read for you. Look for a junction with just one blank pipe,"
      + " and remember that a hydrant may be innocent.",
    draw: 3,
    plan: """
      [12] 9   (1)  6   (2H)
       7        3v1      .
      (3H) 5   (2)  3   (1)
      """,
  },
  Stop {
    name: "Narrow Way",
    advice: "No meters here. When the pipes can only just carry the water, every one of them "
      + "runs full.",
    draw: 3,
    plan: """
      (2)  5   [13] 8   (1H)
       6        .        6
      (1H) 4   (3)  3   (3)
      """,
  },
  Stop {
    name: "Lasso Close",
    advice: "When no one junction gives anything away, circle two together. The pipe between "
      + "them drops out of the sum.",
    draw: 4,
    plan: """
      (1H) 5   (1H) 6   (2)
       9        7^4      3
      [23] 9   (0)  .   (2)
       6        6        2
      (3)  2   (3H) 7   (3)
      """,
  },
  Stop {
    name: "Ledger Square",
    advice: "Circle the whole street to see how much water is missing. Then ask which hydrants "
      + "it could reach.",
    draw: 4,
    plan: """
      (2)  4   (2H) 5   (1)
       6        .        5
      (2)  9   [24] 8   (2)
       3        8        3
      (2H) 5<4 (2H) 1   (3)
      """,
  },
  Stop {
    name: "Roundabout Road",
    advice: "Water never flows around a closed loop, so a blank pipe can't run back to where "
      + "its water came from.",
    draw: 3,
    plan: """
      [18] 9   (2)  7   (3)
       9        3        2
      (1H) .   (2H) 2   (0H)
       8        2        4
      (2)  4   (1)  4>3 (1)
      """,
  },
  Stop {
    name: "Two Tanks Terrace",
    advice: "Two towers share this street. A pipe may carry nothing at all, "
      + "and then you write 0.",
    draw: 3,
    plan: """
      (1H) 2   (3)  .   (3H) 6   (1)
       2        5        6        4
      (1)  3<1 (1)  9   [21] .   (3)
       .        5        6        2
      (3)  5<2 (3H) 3   (2)  6   (1H)
       4        4^3      2        1
      (2)  4   [15] 9   (2H) 4   (1)
      """,
  },
  Stop {
    name: "Popsicle Parade",
    advice: "Start from the meters, and circle what's left when they run out.",
    draw: 4,
    plan: """
      (2)  5   [19] 9   (3H) 1   (1H)
       5        5        4        4
      (2H) 3   (1)  .   (1)  1   (1)
       3        6        3        .
      (2)  .   (3)  9   (1H) 7   (3)
       6        9^8      4v2      4v1
      (1H) 9   [18] 4   (2)  3   (2)
      """,
  },
  Stop {
    name: "Deckchair Drive",
    advice: "Narrow pipes make good boundaries, since so little can cross them.",
    draw: 4,
    plan: """
      (1)  4   (1H) .   (3)  7   (3)
       1        1        4        9
      (1)  3   (2H) 5   (1)  .   (1)
       2        9        5        9
      (1)  5>2 (1)  4<2 (1)  3   [21]
       3        3        5^2      9
      (1H) 6   [7]  .   (1H) 4   (2H)
      """,
  },
  Stop {
    name: "Lemonade Market",
    advice: "Three towers and seven suspects. Settle one corner, and work outward.",
    draw: 3,
    plan: """
      (2H) 7>4 (2)  9   (1)  6   (1H) 1   (1H)
       9        6        4        1        6^3
      [18] 6   (1)  2>1 (2)  1   (3)  4   (1)
       4        3        .        .        7^5
      (3)  3   (1)  3   (3H) 2   (1)  4   (1H)
       5        .        7        .        7
      [4]  1   (2H) 1   (1)  7   [16] 9   (3H)
      """,
  },
  Stop {
    name: "Mirage Heights",
    advice: "A group that's sealed off by written pipes has to balance all by itself.",
    draw: 3,
    plan: """
      (2)  5<3 [7]  1   (2)  .   (1)  4   (1)
       2        6        1        2        4
      (3H) 3   (3H) 4   (1H) 3   (2)  .   (2)
       4        3        .        4        3
      (1)  3>1 (1H) 1   (1)  .   (1H) 9   [17]
       5        3^1      4        4        7
      (1H) 8   [12] 7>4 (1)  4   (3H) 4   (1)
      """,
  },
  Stop {
    name: "Heatwave Hill",
    advice: "The hottest street in town. You'll need to circle five junctions at once.",
    draw: 3,
    plan: """
      (1)  3   (3)  3   [6]  6   (1)  5   (3H)
       5        .        5        .        1
      (2H) 8   (1H) .   (3)  2   [14] 6   (3H)
       5^3      9        3v1      9        .
      (2)  9<8 [25] 8   (2)  5   (1H) 9   (1H)
       5        1        2        4v1      3
      (3)  3   (2)  3   (1)  2   (1)  4   (3H)
      """,
  },
]
