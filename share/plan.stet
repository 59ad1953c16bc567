// A deck's plan. The boards run across its width, and the joists run along its depth, away from the
// house. Positions are measured from the left edge.
import ./lengths { foot, inch }

pub const shortest_side = 4 * foot
pub const longest_side = 60 * foot
pub const shortest_piece = 6 * inch
pub const narrowest_row = inch
pub const joist_thickness = 3 * inch / 2

// These leave room for joists every 12" under the largest deck, laid in 6' boards.
pub const max_joists = 200
pub const max_joints = 2_500

pub type Side = Int where shortest_side <= it <= longest_side
pub type Position = Int where 0 <= it <= longest_side

pub data Outline { width: Side, depth: Side }

// `at` is its middle.
pub data Joist { at: Position, is_doubled: Bool = false }

// The framer's layer. It leaves out the rim joist at each side, which every deck has.
pub data Frame { joists: List<Joist> = [] }

pub type RowNumber = Int where 1 <= it <= longest_side

// Where two pieces meet. Row 1 is at the house.
pub data Joint { row: RowNumber, at: Position }

pub table Wood | label: Str {
  cedar        | "Cedar"
  pine         | "Treated pine"
  redwood      | "Redwood"
  ipe          | "Ipe"
  composite    | "Gray composite"
}

pub table BoardWidth | face: Int {
  narrow             | 7 * inch / 2
  standard           | 11 * inch / 2
  wide               | 29 * inch / 4
}

pub table Gap | length: Int {
  tight       | inch / 8
  standard    | 3 * inch / 16
  loose       | inch / 4
}

pub type StockLength = Int where 6 * foot <= it <= 24 * foot
pub type Stock = List<StockLength> where 1 <= it.size <= 20, "Choose at least one board length."

// The finisher's layer. It has the joints and not the pieces, so a row can't come out short or
// long.
pub data Boards {
  wood: Wood = :cedar,
  width: BoardWidth = :standard,
  gap: Gap = :standard,
  stock: Stock = [8 * foot, 12 * foot, 16 * foot],
  joints: List<Joint> = [],
}

pub data Plan { outline: Outline, frame: Frame = Frame {}, boards: Boards = Boards {} }

pub data Piece { row: Int, from: Position, to: Position }

pub fn Piece.length(self) -> Int { @to - @from }

pub fn Joist.thickness(self) -> Int {
  if @is_doubled { 2 * joist_thickness } else { joist_thickness }
}

pub fn Joist.left(self) -> Int { @at - @thickness() / 2 }
pub fn Joist.right(self) -> Int { @at + @thickness() / 2 }

pub fn Outline.rim_joists(self) -> List<Joist> {
  [Joist { at: joist_thickness / 2 }, Joist { at: @width - joist_thickness / 2 }]
}

// The distance from one row to the next.
pub fn Boards.pitch(self) -> Int { @width.face + @gap.length }

pub fn Boards.longest(self) -> Int { @stock.max() else panic("the stock is never empty") }

pub fn Plan.row_count(self) -> Int {
  // There's at least an inch of deck for the last row, and less than that for one more.
  spec row_and_gap = @boards.width.face + @boards.gap.length
  claim @outline.depth - (result - 1) * row_and_gap >= 16
  claim @outline.depth - result * row_and_gap < 16

  (@outline.depth - narrowest_row) / @boards.pitch() + 1
}

pub fn Plan.rows(self) -> List<Int> {
  claim result == range_list(1, @row_count() + 1)

  List.filled_by(@row_count(), index => index + 1)
}

// How far a row is from the house.
pub fn Plan.row_start(self, row: Int) -> Int { (row - 1) * @boards.pitch() }

// The last row is ripped to fit.
pub fn Plan.row_width(self, row: Int) -> Int {
  // Every other row is a whole board, and the last ends within an inch and a gap of the edge.
  spec face = @boards.width.face
  spec uncovered = @outline.depth - (row - 1) * (face + @boards.gap.length) - result
  claim if 1 <= row < @row_count() { result == face }
  claim if row == @row_count() {
    16 <= result <= face
      and 0 <= uncovered < 16 + @boards.gap.length
      and (result == face or uncovered == 0)
  }

  min(@boards.width.face, @outline.depth - @row_start(row))
}

// A row's joints, from left to right.
pub fn Plan.joints_in(self, row: Int) -> List<Joint> {
  @boards.joints.filter(joint => joint.row == row).sorted_by(joint => joint.at)
}

// A row's pieces, from left to right.
pub fn Plan.pieces_in(self, row: Int) -> List<Piece> {
  claim result.sum(piece => piece.length()) == @outline.width
  claim result.size == @boards.joints.count(joint => joint.row == row) + 1
  claim every joint in @boards.joints {
    if joint.row == row {
      any piece in result { piece.to == joint.at }
    }
  }

  // They run end to end from one edge to the other, and meet only at the row's joints, in order.
  claim every piece in result { piece.row == row }
  claim result[0].from == 0 and result[result.size - 1].to == @outline.width
  claim every i in 1..result.size {
    result[i].from == result[i - 1].to
      and result[i - 1].from <= result[i].from
      and any joint in @boards.joints { joint.row == row and joint.at == result[i].from }
  }

  claim every i, joint in @joints_in(row) { result[i].to == joint.at }

  var pieces = List<Piece>(), from: Position = 0
  for joint in @joints_in(row) {
    pieces.push(Piece { row, from, to: joint.at })
    from = joint.at
  }

  pieces.push(Piece { row, from, to: @outline.width })
  pieces
}

pub fn Plan.pieces(self) -> List<Piece> {
  // It has each row's pieces, once and in order, and no others.
  claim every row in 1..=@row_count() {
    result.filter(piece => piece.row == row) == @pieces_in(row)
  }

  claim every piece in result { 1 <= piece.row <= @row_count() }

  var pieces = List<Piece>()
  for row in 1..@row_count() + 1 {
    invariant every piece in pieces { 1 <= piece.row < row }
    invariant every done in 1..row {
      pieces.filter(piece => piece.row == done) == @pieces_in(done)
    }

    pieces.append(@pieces_in(row))
  }

  pieces
}
