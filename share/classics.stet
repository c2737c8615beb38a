// Well-known strategies, for players to start from and to practice against.
import ./strategy { Move, Nickname, Row, Strategy, StateNumber }

pub data Classic { strategy: Strategy, idea: Text }

fn state(nickname: Nickname, move: Move, after_share: StateNumber, after_grab: StateNumber) -> Row {
  Row { move, after_share, after_grab, nickname }
}

pub const copycat = Strategy {
  name: "Copycat",
  rows: [state("Friendly", :share, 0, 1), state("Cross", :grab, 0, 1)],
}

pub const forgiver = Strategy {
  name: "Forgiver",
  rows: [state("Friendly", :share, 0, 1), state("Wary", :share, 0, 2), state("Cross", :grab, 0, 2)],
}

pub const grudger = Strategy {
  name: "Grudger",
  rows: [state("Friendly", :share, 0, 1), state("Bitter", :grab, 1, 1)],
}

pub const switcher = Strategy {
  name: "Switcher",
  rows: [state("Giving", :share, 0, 1), state("Taking", :grab, 1, 0)],
}

pub const tester = Strategy {
  name: "Tester",
  rows: [
    state("Poke", :grab, 1, 1),
    state("Listen", :share, 0, 2),
    state("Behave", :share, 2, 3),
    state("Cross", :grab, 2, 3),
  ],
}

pub const dove = Strategy { name: "Dove", rows: [state("Kind", :share, 0, 0)] }
pub const hawk = Strategy { name: "Hawk", rows: [state("Greedy", :grab, 0, 0)] }

pub const all: List<Classic> = [
  Classic { strategy: copycat, idea: "Shares first, and then does whatever it last heard." },
  Classic { strategy: forgiver, idea: "Lets one grab go, and hits back at two in a row." },
  Classic { strategy: grudger, idea: "Shares until it hears a grab, and never shares again." },
  Classic {
    strategy: switcher,
    idea: "Keeps its move after a share, and changes it after a grab.",
  },
  Classic {
    strategy: tester,
    idea: "Grabs every other round until it's punished, and then copies.",
  },
  Classic { strategy: dove, idea: "Always shares." },
  Classic { strategy: hawk, idea: "Always grabs." },
]
