// Chooses a column of a grid for each token to travel in, so that no two in a column start in the
// same row or belong in the same row. That's an edge coloring of a bipartite graph, and the method
// is the one in the proof of König's theorem.

import ./draft { are_below, are_places }

type Trip { start_column: Size, target_row: Size }

pub type Columns {
  pub readonly height: Size,
  pub readonly width: Size,
  leaving: List<List<Trip?>>,   // By row and column, the trip that leaves that row in that column.
  arriving: List<List<Size?>>,  // By row and column, the row that a trip arrives from.
}
  claim are_trips(@leaving, @height, @width) and are_rows(@arriving, @height, @width)

spec fn are_trips(leaving: [List<Trip?>], height: Int, width: Int) -> Bool {
  leaving.size == height and every row in leaving {
    row.size == width and every slot in row {
      if slot is some(trip) { trip.start_column < width and trip.target_row < height }
    }
  }
}

spec fn are_rows(arriving: [List<Size?>], height: Int, width: Int) -> Bool {
  arriving.size == height and every row in arriving { row.size == width and are_below(row, height) }
}

pub fn Columns.new(height: Size, width: Size) -> Columns {
  claim result.height == height and result.width == width

  Columns {
    height,
    width,
    leaving: List.filled(height, List<Trip?>.filled(width, none)),
    arriving: List.filled(height, List<Size?>.filled(width, none)),
  }
}

// Gives a token the column that it starts in, and moves earlier tokens out of its way. Add the
// tokens a row at a time, since that column is then still free in the token's own row.
pub fn Columns.add(edit self, row: Size, column: Size, target_row: Size) {
  proved require row < @height, column < @width, target_row < @height

  if @arriving[target_row][column] is not none {
    if nearest_free(@arriving[target_row], column) is some(spare) {
      @exchange(target_row, column, spare)
    }
  }

  @leaving[row][column] = Trip { start_column: column, target_row }
  @arriving[target_row][column] = row
}

fn nearest_free(slots: [Size?], near: Size) -> Size? {
  proved require near < slots.size
  claim if result is some(at) { at < slots.size }

  for gap in 1..slots.size {
    if gap <= near and slots[near - gap] is none { return near - gap }
    if near + gap < slots.size and slots[near + gap] is none { return near + gap }
  }

  none
}

// Moves the trip that arrives at `first_row` from one column to a spare one. If another leaves its
// row by the spare one, that moves the opposite way, and so on along the chain.
fn Columns.exchange(edit self, first_row: Size, column: Size, spare: Size) {
  proved require first_row < @height, column < @width, spare < @width

  var to: Size = first_row
  for _ in 0..@height {
    @arriving[to].swap(column, spare)
    from = @arriving[to][spare] else return
    @leaving[from].swap(column, spare)
    displaced = @leaving[from][column] else return
    to = displaced.target_row
  }
}

// The column that's chosen for each token of a row, by the column that it starts in.
pub fn Columns.places(self, row: Size) -> List<Size?> {
  proved require row < @height
  claim result.size == @width and are_places(result)

  var places = List<Size?>.filled(@width, none)
  for column, slot in @leaving[row] {
    if slot is some(trip) { places[trip.start_column] = column }
  }

  places
}
