// The nine customers, and the styles that they bring.
import ./curve { Root }
import ./customer { Customer, Looks }
import ./roller { Quarters, RollerSize }
import ./setting { Cart }
import ./tress { Piece, Tress, design }

fn right(size: RollerSize, quarters: Quarters) -> Piece { :curl(size, :clockwise, quarters) }
fn left(size: RollerSize, quarters: Quarters) -> Piece { :curl(size, :counterclockwise, quarters) }

fn tress(around: Int, heading: Int, pieces: [Piece]) -> List<Tress> {
  [Tress { root: Root { around, heading }, pieces }]
}

// A lock, and its mirror image on the other side of the head.
fn pair(around: Int, heading: Int, pieces: [Piece]) -> List<Tress> {
  tress(around, heading, pieces).flat_map(it => [it.mirrored(), it])
}

// These are made when the page is built, so a style that outruns its cart stops the build.
pub const customers: List<Customer> = [
  Customer {
    name: "Dot",
    title: "The Big Flip",
    request: "Just a little flip, dear. One they can see from the bus.",
    thanks: "They'll see it from the next town!",
    looks: Looks { hair: (22, 92, 56), skin: "#fbd3b8", cape: "#2a9d96" },
    style: design(
      Cart { small: 1, medium: 2, large: 3 },
      pair(75, 140, [:straight(5), left(:large, 2), :straight(3)])
        + tress(0, 0, [:straight(4), right(:medium, 3)]),
    ),
  },
  Customer {
    name: "Valentina",
    title: "The Sweetheart",
    request: "I have a date at eight, and I'm no good at dropping hints.",
    thanks: "If this doesn't do it, nothing will.",
    looks: Looks { hair: (340, 88, 66), skin: "#c98a5e", cape: "#f4b63f" },
    style: design(
      Cart { small: 2, medium: 2, large: 1, jumbo: 2 },
      pair(13, 45, [:straight(6), left(:jumbo, 2), :straight(2)])
        + pair(85, 120, [:straight(4), left(:medium, 3)]),
    ),
  },
  Customer {
    name: "Beatrix",
    title: "The March Hare",
    request: "One ear up and one ear down. I like to keep people guessing.",
    thanks: "I could hop all the way home.",
    looks: Looks { hair: (44, 92, 62), skin: "#8d5a3c", cape: "#7d6bd0" },
    style: design(
      Cart { small: 1, medium: 3, large: 2, jumbo: 1 },
      tress(-45, -15, [:straight(10), right(:medium, 2), :straight(9)])
        + tress(20, 15, [
          :straight(7), right(:large, 1), :straight(2), right(:medium, 1), :straight(4),
        ])
        + tress(100, 110, [:straight(2), left(:small, 4)]),
    ),
  },
  Customer {
    name: "Mrs. Pekoe",
    title: "The High Tea",
    request: "Here is my handle, here is my spout. And I want it steaming.",
    thanks: "Short, stout and perfectly brewed.",
    looks: Looks { hair: (200, 78, 66), skin: "#f6c9a8", cape: "#e2607b" },
    style: design(
      Cart { small: 2, medium: 3, large: 2, jumbo: 2 },
      tress(-55, -75, [:straight(3), left(:jumbo, 2), :straight(4)])
        + tress(0, 0, [
          :straight(2), right(:small, 1), left(:medium, 2), right(:medium, 2), :straight(1),
        ])
        + tress(100, 90, [
          :straight(2), left(:large, 1), :straight(3), right(:medium, 1), :straight(1),
        ]),
    ),
  },
  Customer {
    name: "Ramona",
    title: "The Battering Ram",
    request: "The sales start on Monday, and I mean to be first through the door.",
    thanks: "Stand well back, everyone.",
    looks: Looks { hair: (268, 68, 70), skin: "#e3a97e", cape: "#3f9d6b" },
    style: design(Cart { small: 2, medium: 2, large: 2, jumbo: 2 }, pair(35, 30, [
      :straight(4), right(:jumbo, 2), right(:large, 2), right(:medium, 2), right(:small, 2),
    ])),
  },
  Customer {
    name: "Odette",
    title: "The Swan Lake",
    request: "I dance the swan tonight, and the costume never came.",
    thanks: "Brava! I may never take a curtain call without it.",
    looks: Looks { hair: (40, 60, 88), skin: "#6f4630", cape: "#3f7fc9" },
    style: design(
      Cart { small: 2, medium: 2, large: 3, jumbo: 3 },
      tress(-60, -60, [
        :straight(1), right(:jumbo, 1), :straight(4), left(:large, 2), right(:small, 1),
        :straight(2),
      ])
        + tress(25, 60, [:straight(4), left(:large, 1), :straight(2)])
        + tress(55, 75, [:straight(5), left(:jumbo, 1), :straight(3)])
        + tress(85, 90, [:straight(6), left(:jumbo, 1), :straight(2), right(:small, 2)]),
    ),
  },
  Customer {
    name: "Lulu",
    title: "The Loop-the-Loop",
    request: "Make it so that people have to be this tall to look at it.",
    thanks: "Again! Again!",
    looks: Looks { hair: (178, 64, 48), skin: "#fbd9c4", cape: "#ef6f5a" },
    style: design(
      Cart { small: 2, medium: 4, large: 3, jumbo: 1 },
      tress(-70, -90, [
        :straight(4), right(:large, 4), :straight(3), right(:medium, 1), :straight(3),
      ])
        + tress(0, 0, [
          :straight(4), left(:medium, 4), :straight(4), right(:large, 3), :straight(1),
        ])
        + tress(70, 90, [
          :straight(2), left(:medium, 1), :straight(2), right(:jumbo, 2), :straight(2),
          left(:medium, 3), :straight(2),
        ]),
    ),
  },
  Customer {
    name: "The Countess",
    title: "The Candelabra",
    request: "We are forty for dinner, and the electricity has been cut off.",
    thanks: "At last, I am the light of the party.",
    looks: Looks { hair: (36, 88, 54), skin: "#b8774f", cape: "#8a3f8f" },
    style: design(
      Cart { small: 5, medium: 2, large: 2, jumbo: 2 },
      pair(85, 90, [:straight(5), left(:jumbo, 1), :straight(4), right(:small, 3)])
        + pair(40, 90, [:straight(1), left(:large, 1), :straight(5), right(:small, 3)])
        + tress(0, 0, [:straight(8), right(:small, 1), left(:medium, 4)]),
    ),
  },
  Customer {
    name: "Medusa",
    title: "The Stone-Cold Classic",
    request: "The usual, please. And do keep your eyes on the mirror.",
    thanks: "Stunning. People will be rooted to the spot.",
    looks: Looks { hair: (140, 56, 48), skin: "#d9c79a", cape: "#c9563f" },
    style: design(
      Cart { small: 4, medium: 6, large: 4, jumbo: 1 },
      tress(-90, -120, [
        :straight(2), right(:large, 1), left(:medium, 2), right(:medium, 2), :straight(2),
      ])
        + tress(-45, -45, [
          :straight(3), right(:medium, 1), left(:large, 2), right(:small, 2), :straight(1),
        ])
        + tress(0, 0, [
          :straight(4), right(:medium, 1), left(:large, 2), right(:small, 1), :straight(2),
        ])
        + tress(45, 45, [:straight(4), right(:jumbo, 1), left(:medium, 3), :straight(1)])
        + tress(90, 120, [
          :straight(3), left(:large, 1), right(:medium, 2), left(:small, 2), :straight(2),
        ]),
    ),
  },
]
