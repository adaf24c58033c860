// Why two segments that meet are always listed in a common cell.
part of grid

// The point that's i/n of the way along a segment.
spec data Along { i: Int, n: Int }

spec fn is_in_span(from: Int, to: Int, at: Along, span: Int) -> Bool {
  span * cell_size * at.n <= from * (at.n - at.i) + to * at.i < (span + 1) * cell_size * at.n
}

spec fn is_in_cell(line: Segment, at: Along, cell: Cell) -> Bool {
  opaque
  at.n > 0
    and 0 <= at.i <= at.n
    and is_in_span(line.from.x, line.to.x, at, cell.column)
    and is_in_span(line.from.y, line.to.y, at, cell.row)
}

spec fn passes_through(line: Segment, cell: Cell) -> Bool {
  opaque
  any at: Along { is_in_cell(line, at, cell) }
}

spec fn is_in_spans(cell: Cell, columns: (Int, Int), rows: (Int, Int)) -> Bool {
  columns.0 <= cell.column <= columns.1 and rows.0 <= cell.row <= rows.1
}

spec fn is_near_piece(
  line: Segment,
  piece: Int,
  piece_count: Int,
  margin: Centimeters,
  cell: Cell,
) -> Bool {
  0 <= piece < piece_count <= 10_000
    and is_in_spans(
      cell,
      spans_near(line.from.x, line.to.x, piece, piece_count, margin),
      spans_near(line.from.y, line.to.y, piece, piece_count, margin),
    )
}

proof fn some_piece_is_near(
  line: Segment,
  piece_count: Int,
  margin: Centimeters,
  at: Along,
  cell: Cell,
) {
  require 0 < piece_count <= 10_000, is_in_cell(line, at, cell)
  claim any piece in 0..piece_count { is_near_piece(line, piece, piece_count, margin, cell) }

  piece = min(at.i * piece_count / at.n, piece_count - 1)
  span_is_near(line.from.x, line.to.x, piece, piece_count, margin, at, cell.column)
  span_is_near(line.from.y, line.to.y, piece, piece_count, margin, at, cell.row)
}

proof fn span_is_near(
  from: Coordinate,
  to: Coordinate,
  piece: Size,
  piece_count: Size,
  margin: Centimeters,
  at: Along,
  span: Int,
) {
  require piece < piece_count <= 10_000, at.n > 0, is_in_span(from, to, at, span)
  require piece * at.n <= at.i * piece_count <= (piece + 1) * at.n
  claim spans_near(from, to, piece, piece_count, margin).0
    <= span
    <= spans_near(from, to, piece, piece_count, margin).1

  start = (to - from) * piece / piece_count
  end = (to - from) * (piece + 1) / piece_count
  share_is_between(
    to - from,
    piece,
    piece_count,
    at.i,
    at.n,
    min(start, end) - 1,
    max(start, end) + 1,
  )
}

// If i/n is from k/m to (k + 1)/m, then its share of d is between theirs.
proof fn share_is_between(d: Int, k: Int, m: Int, i: Int, n: Int, low: Int, high: Int) {
  require m > 0, n > 0, k * n <= i * m <= (k + 1) * n
  require low * m <= d * k <= high * m, low * m <= d * (k + 1) <= high * m
  claim low * n <= d * i <= high * n
}

proof fn meeting_is_in_a_cell(a: Segment, b: Segment, at: Meeting) {
  require a.meets_at(b, at)
  claim any cell: Cell { passes_through(a, cell) and passes_through(b, cell) }

  mean_is_between(a.from.x, a.to.x, at.n, at.i)
  x = (a.from.x * (at.n - at.i) + a.to.x * at.i).floor_div(at.n)
  y = (a.from.y * (at.n - at.i) + a.to.y * at.i).floor_div(at.n)
  cell = Cell { column: cell_of(x), row: cell_of(y) }
  prove is_in_cell(a, Along { i: at.i, n: at.n }, cell)
  prove is_in_cell(b, Along { i: at.j, n: at.n }, cell)
}

proof fn lines_that_meet_share_a_cell(a: Segment, b: Segment) {
  claim if a.meets(b) {
    any cell: Cell { passes_through(a, cell) and passes_through(b, cell) }
  }

  prove every at: Meeting {
    if a.meets_at(b, at) {
      any cell: Cell { passes_through(a, cell) and passes_through(b, cell) }
    }
  } by {
    meeting_is_in_a_cell(a, b, at)
  }
}
