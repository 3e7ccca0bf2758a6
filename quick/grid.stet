// Recognizes a whole grid of a × b nodes, where a ≤ b, and sorts it in at most 2a + b rounds.

import ../planner/graph { Graph, Node }
import ./columns { Columns }
import ./draft { Draft }
import ./line
import ./sweep

type Cell { row: Size, column: Size }

// The rows run along the shorter side, since they're sorted twice.
pub type Grid { width: Size, rows: List<List<Node>>, cells: List<Cell> }
  claim are_rows(@rows, @width, @cells.size)
  claim every cell in @cells { cell.row < @rows.size and cell.column < @width }

spec fn are_rows(rows: [List<Node>], width: Int, node_count: Int) -> Bool {
  every row in rows {
    row.size == width and every node in row { node < node_count }
  }
}

pub spec fn Grid.node_count(self) -> Int { @cells.size }

// The graph has to be connected, with no repeated edges. A line doesn't count as a grid.
pub fn Grid.find(graph: Graph) -> Grid? {
  claim if result is some(grid) { grid.node_count() == graph.node_count() }

  // Only corners have two neighbors, and a corner's nearest is at the other end of a shorter side.
  left = try graph.neighbors.find_where(around => around.size == 2)
  right = try sweep.nearest_first(graph, [left])
    .first_where(node => node != left and graph.neighbors[node].size == 2)

  grid = try lay_out(graph, left, right)
  if grid.fits(graph) { grid } else { none }
}

// Puts each node where it would be in a grid, going by its distances from the two top corners.
fn lay_out(graph: Graph, left: Node, right: Node) -> Grid? {
  proved require left < graph.node_count(), right < graph.node_count()
  claim if result is some(grid) { grid.node_count() == graph.node_count() }

  from_left = sweep.hops_from(graph, left)
  from_right = sweep.hops_from(graph, right)
  width = from_left[right] + 1
  if width > graph.node_count() { return none }

  var rows = List.filled(graph.node_count() / width, List<Node>.filled(width, left))
  var cells = List<Cell>()
  for node in 0..graph.node_count() {
    invariant are_rows(rows, width, graph.node_count()) and cells.size == node

    column = (from_left[node] - from_right[node] + width - 1) / 2
    row = from_left[node] - column
    if not (0 <= row < rows.size and 0 <= column < width) { return none }
    rows[row][column] = node
    cells.push(Cell { row, column })
  }

  Grid { width, rows, cells }
}

// Whether each node has a cell to itself, and is joined to the nodes above it and on its left.
fn Grid.fits(self, graph: Graph) -> Bool {
  proved require @node_count() == graph.node_count()

  for node, Cell { row, column } in @cells {
    if @rows[row][column] != node { return false }
    if row > 0 and not graph.has_edge(node, @rows[row - 1][column]) { return false }
    if column > 0 and not graph.has_edge(node, @rows[row][column - 1]) { return false }
  }

  true
}

// Each token moves along its row to a chosen column, down that to its target's row, and then home.
pub fn Grid.sort(self, edit draft: Draft) {
  proved require draft.targets.size == @node_count()
  claim draft.targets.size == @node_count()

  chosen = @choose_columns(draft)
  for row, nodes in @rows { line.slide(edit draft, nodes, chosen.places(row)) }

  for column in 0..@width {
    nodes = @rows.map(row => row[column])
    line.slide(edit draft, nodes, nodes.map(node => @cells[try draft.targets[node]].row))
  }

  for nodes in @rows {
    line.slide(edit draft, nodes, nodes.map(node => @cells[try draft.targets[node]].column))
  }
}

fn Grid.choose_columns(self, draft: Draft) -> Columns {
  proved require draft.targets.size == @node_count()
  claim result.height == @rows.size and result.width == @width

  var chosen = Columns(@rows.size, @width)
  for row, nodes in @rows {
    for column, node in nodes {
      if draft.targets[node] is some(target) { chosen.add(row, column, @cells[target].row) }
    }
  }

  chosen
}
