// Finds the segments near a place without looking at the rest of the map.
import ./geometry { Centimeters, Segment }

const cell_size = 10_000

type Cell { column: Int, row: Int }

// Each cell lists the numbers of the segments that may pass through it.
pub type Grid { cells: Map<Cell, List<u32>> = Map() }

// Returns every cell within `margin` of the line, and a few more. Some are repeated. The line is
// cut into short pieces, since a box around a long diagonal would hold much of the map.
fn cells_near(line: Segment, margin: Centimeters) -> List<Cell> {
  reach = margin + 2  // The pieces' ends are rounded, and so are distances.
  piece_count = line.length() / cell_size + 1
  var cells = List<Cell>(), from = line.from
  for piece in 1..=piece_count {
    to = line.point_at(F64(piece) / F64(piece_count))
    for column in cell_of(min(from.x, to.x) - reach)..=cell_of(max(from.x, to.x) + reach) {
      for row in cell_of(min(from.y, to.y) - reach)..=cell_of(max(from.y, to.y) + reach) {
        cells.push(Cell { column, row })
      }
    }

    from = to
  }

  cells
}

fn cell_of(coordinate: Int) -> Int { coordinate.floor_div(cell_size) }

pub fn Grid.new(lines: [Segment]) -> Grid {
  var grid = Grid {}
  for number, line in lines {
    for cell in cells_near(line, 0) {
      edit numbers = grid.cells.get_or_insert(cell, [])
      if numbers.last() != u32(number) { numbers.push(u32(number)) }
    }
  }

  grid
}

// Returns the numbers of all the segments within `margin` of the line, and some others, in order.
pub fn Grid.near(self, line: Segment, margin: Centimeters) -> List<u32> {
  var found = List<u32>()
  for cell in cells_near(line, margin) {
    if @cells.get(cell) is some(numbers) { found.extend(numbers) }
  }

  found.sort()
  found.dedup()
  found
}
