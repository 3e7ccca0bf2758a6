// Sorts five crates in a rack of six cells, where only neighboring cells can trade contents.
//
//     0 - 1 - 2
//     |   |   |
//     3 - 4 - 5

import tokenswap { Token }

const links = [(0, 1), (1, 2), (3, 4), (4, 5), (0, 3), (1, 4), (2, 5)]

data Crate { label: Text, cell: Int, belongs_in: Int }

fn print_rack(cells: [Text]) {
  for row in cells.chunks(3) { Console.print("  {row.join(" ")}") }
}

fn main() {
  crates = [
    Crate { label: "A", cell: 5, belongs_in: 0 },
    Crate { label: "B", cell: 1, belongs_in: 1 },
    Crate { label: "C", cell: 0, belongs_in: 2 },
    Crate { label: "D", cell: 2, belongs_in: 3 },
    Crate { label: "E", cell: 3, belongs_in: 4 },
  ]

  var cells = List<Text>.filled(6, ".")
  for crate in crates { cells[crate.cell] = crate.label }

  tokens = crates.map(crate => Token { start: crate.cell, target: crate.belongs_in })
  plan = tokenswap.plan(cells.size, links, tokens)
  Console.print("{plan.swaps.size} swaps, where at least {plan.lower_bound} are needed")
  print_rack(cells)

  for index, round in plan.rounds {
    Console.print("Round {index + 1}: {round}")
    for (a, b) in round { cells.swap(a, b) }
    print_rack(cells)
  }
}
