// Finds the segments near a place without looking at the rest of the map.
import ./geometry { Centimeters, Coordinate, Meeting, Segment, mean_is_between }

part proofs/grid

const cell_size = 10_000

type Cell { column: Int, row: Int }

// Each cell lists the numbers of the segments that may pass through it.
pub type Grid { cells: Map<Cell, List<u32>>, pub readonly lines: ProofOnly<List<Segment>> }
  claim every number, line in @lines { is_listed(@cells, line, number) }

spec fn is_listed(cells: Map<Cell, List<u32>>, line: Segment, number: Int) -> Bool {
  every cell: Cell {
    if passes_through(line, cell) { lists(cells, cell, number) }
  }
}

spec fn lists(cells: Map<Cell, List<u32>>, cell: Cell, number: Int) -> Bool {
  cells.get(cell) is some(numbers) and any listed in numbers { listed == number }
}

// Returns the first and last columns or rows that are within `margin` of one piece of a line.
fn spans_near(
  from: Coordinate,
  to: Coordinate,
  piece: Size,
  piece_count: Size,
  margin: Centimeters,
) -> (Int, Int) {
  require piece < piece_count <= 10_000

  reach = margin + 2  // The pieces' ends are rounded, and so are distances.
  start = from + (to - from) * piece / piece_count
  end = from + (to - from) * (piece + 1) / piece_count
  (cell_of(min(start, end) - reach), cell_of(max(start, end) + reach))
}

// Returns every cell within `margin` of the line, and a few more. Some are repeated. The line is
// cut into short pieces, since a box around a long diagonal would hold much of the map.
fn cells_near(line: Segment, margin: Centimeters) -> List<Cell> {
  claim every cell: Cell {
    if passes_through(line, cell) { result.has(cell) }
  }

  piece_count = line.length() / cell_size + 1
  var cells = List<Cell>()
  for piece in 0..piece_count {
    invariant every done in 0..piece {
      every cell: Cell {
        if is_near_piece(line, done, piece_count, margin, cell) { cells.has(cell) }
      }
    }

    columns = spans_near(line.from.x, line.to.x, piece, piece_count, margin)
    rows = spans_near(line.from.y, line.to.y, piece, piece_count, margin)
    add_cells(edit cells, columns, rows)
  }

  prove every cell: Cell {
    if passes_through(line, cell) { cells.has(cell) }
  } by {
    prove every at: Along {
      if is_in_cell(line, at, cell) { cells.has(cell) }
    } by {
      some_piece_is_near(line, piece_count, margin, at, cell)
    }
  }

  cells
}

fn add_cells(edit cells: List<Cell>, columns: (Int, Int), rows: (Int, Int)) {
  claim every cell in old cells { cells.has(cell) }
  claim every cell: Cell {
    if is_in_spans(cell, columns, rows) { cells.has(cell) }
  }

  for column in columns.0..=columns.1 {
    for row in rows.0..=rows.1 { cells.push(Cell { column, row }) }
  }
}

fn cell_of(coordinate: Int) -> Int { coordinate.floor_div(cell_size) }

fn list_line(edit cells: Map<Cell, List<u32>>, line: Segment, number: u32) {
  claim is_listed(cells, line, number)
  claim every cell: Cell {
    every other: u32 {
      if lists(old cells, cell, other) { lists(cells, cell, other) }
    }
  }

  near = cells_near(line, 0)
  for at, cell in near {
    invariant every done in near[..at] { lists(cells, done, number) }
    invariant every each: Cell {
      every other: u32 {
        if lists(old cells, each, other) { lists(cells, each, other) }
      }
    }

    edit numbers = cells.get_or_insert(cell, [])
    if numbers.last() != number { numbers.push(number) }
  }
}

pub fn Grid.new(lines: [Segment]) -> Grid {
  claim result.lines == lines

  var cells = Map<Cell, List<u32>>()
  for number, line in lines { list_line(edit cells, line, u32(number)) }

  Grid { cells, lines: proof_only(lines) }
}

// Returns the numbers of all the segments within `margin` of the line, and some others, in order.
pub fn Grid.near(self, line: Segment, margin: Centimeters) -> List<u32> {
  claim every number, other in @lines {
    if other.meets(line) {
      any listed in result { listed == number }
    }
  } by {
    lines_that_meet_share_a_cell(other, line)
  }

  var found = List<u32>()
  near = cells_near(line, margin)
  for at, cell in near {
    invariant every done in near[..at] {
      every number: u32 {
        if lists(@cells, done, number) { found.has(number) }
      }
    }

    if @cells.get(cell) is some(numbers) { found.extend(numbers) }
  }

  spec all = found
  found.sort()
  found.dedup()
  prove every number in all { found.has(number) }
  found
}
