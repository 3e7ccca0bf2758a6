import ../terms { Edge }
import ./draft { Draft }

// Node 0 is joined to all the others, and 1, 2 and 3 form a line.
fn star(take targets: List<Node?>) -> Region {
  edges: List<Edge> = List.filled_by(targets.size - 1, leaf => (0, leaf + 1)) + [(1, 2), (2, 3)]
  Region(Graph(targets.size, edges), targets, List<Node>.filled_by(targets.size, node => node))
}

fn pockets_of(region: Region) -> Pockets? { Pockets.find(region, Cut(region.graph)) }

test "many small pieces come off a hub together, and a large one stays with it" {
  expect pockets_of(star(List<Node?>.filled(13, none))) is some(found)
    and found.parts() == [[4], [5], [6], [7], [8], [9], [10], [11], [12], [0, 1, 2, 3]]
    and found.rest == [0, 1, 2, 3]

  expect pockets_of(star(List<Node?>.filled(11, none))) is none
}

test "a cycle of tokens through the pockets costs the hub one swap for each, whichever way it runs" {
  step = each(1, 3, 7)
  region = star(List<Node?>.filled_by(13, node => {
    if 4 <= node < 12 { 4 + (node + step - 4) % 8 } else { node }
  }))

  var work = Workspace(region.graph, region.nodes, Draft(region.targets, 100, 100))
  found = pockets_of(region) else panic("the star has pockets")
  found.fill(edit work)
  draft = work.into_draft()
  expect draft.is_done() and draft.swaps.size == 8 + 1
}
