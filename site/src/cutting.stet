// Works out which boards to buy, and which pieces to cut from each.
import ../../share/lengths { inch }
import ../../share/plan { Plan, Stock }

// What the saw takes out between two pieces.
pub const kerf = inch / 8

// A piece to cut. `index` counts from 0 along its row.
pub data Cut { row: Int, index: Int, length: Int }

pub data Board { length: Int, cuts: List<Cut> }

// Row 3's second piece is 3B.
pub fn Cut.label(self) -> Text {
  letter = Char(u8('A' + @index % 26))
  "{@row}{"{letter}".repeat(@index / 26 + 1)}"
}

pub fn cuts_in(plan: Plan, row: Int) -> List<Cut> {
  pieces = plan.pieces_in(row)
  List.filled_by(pieces.size, index => Cut { row, index, length: pieces[index].length() })
}

pub fn all_cuts(plan: Plan) -> List<Cut> { plan.rows().flat_map(row => cuts_in(plan, row)) }

// `left_out` has the pieces that are longer than any board.
pub data Order { boards: List<Board>, left_out: List<Cut> }

// Takes the longest piece that's left, and buys whichever length it and the others fill best. That
// wastes little, though not always the least possible.
pub fn order_for(cuts: [Cut], stock: Stock) -> Order {
  // Every piece is cut just once, or is reported.
  claim is_permutation(result.boards.flat_map(board => board.cuts) + result.left_out, cuts)
  claim every cut in result.left_out {
    every length in stock { cut.length > length }
  }

  // Every board can be bought, and is long enough for its pieces and the saw cuts between them.
  claim every board in result.boards {
    (any length in stock { length == board.length })
      and board.cuts.size > 0
      and board.cuts.sum(cut => cut.length + 2) <= board.length + 2
  }

  var boards = List<Board>(), left_out = List<Cut>()
  var waiting = cuts.sorted_by(cut => -cut.length)
  while not waiting.is_empty() {
    invariant is_permutation(boards.flat_map(board => board.cuts) + left_out + waiting, cuts)

    if best_length(waiting, stock) is some(length) {
      (board, rest) = fill(length, waiting)
      boards.push(board)
      waiting = rest
    } else {
      left_out.push(waiting.remove(0))
    }
  }

  Order { boards, left_out }
}

// The length that has room for the first cut and wastes the smallest share, or the shortest of
// those.
fn best_length(waiting: [Cut], stock: Stock) -> Int? {
  long_enough = stock.filter(length => length >= waiting[0].length)
  Int(try long_enough.min_by(length => (offcut(length, waiting) * 1_000 / length, length)))
}

// Sawdust counts as waste too.
fn offcut(length: Int, waiting: [Cut]) -> Int {
  var room = length + kerf, used = 0
  for cut in waiting {
    if cut.length + kerf > room { continue }
    room -= cut.length + kerf
    used += cut.length
  }

  length - used
}

// Returns a board with each cut that still fits on it, and the cuts that don't.
fn fill(length: Int, waiting: [Cut]) -> (Board, List<Cut>) {
  claim is_permutation(result.0.cuts + result.1, waiting)
  claim result.0.length == length
  claim if waiting.size > 0 and waiting[0].length <= length { result.0.cuts.size > 0 }
  claim if length >= 0 { result.0.cuts.sum(cut => cut.length + 2) <= length + 2 }

  var cuts = List<Cut>(), rest = List<Cut>(), room = length + kerf
  for done, cut in waiting {
    invariant cuts.sum(it => it.length + 2) + room == length + 2 and (room >= 0 or length < 0)
    invariant cuts.size > 0 or (room == length + 2 and (done == 0 or waiting[0].length > length))

    if cut.length + kerf <= room {
      room -= cut.length + kerf
      cuts.push(cut)
    } else {
      rest.push(cut)
    }
  }

  (Board { length, cuts }, rest)
}

pub fn Order.bought(self) -> Int { @boards.sum(board => board.length) }

pub fn Order.waste_percent(self) -> Int {
  if @boards.is_empty() { return 0 }
  wasted = @bought() - @boards.sum(board => board.cuts.sum(cut => cut.length))
  (wasted * 100 + @bought() / 2) / @bought()
}

// Boards that are all cut the same way.
pub data Batch { length: Int, cut_lengths: List<Int>, boards: List<Board> }

pub fn Order.batches(self) -> List<Batch> {
  var batches = Map<(Int, List<Int>), Batch>()
  for board in @boards {
    cut_lengths = board.cuts.map(cut => cut.length)
    batch = Batch { length: board.length, cut_lengths, boards: [] }
    batches.get_or_insert((board.length, copy cut_lengths), batch).boards.push(board)
  }

  batches.values().sorted_by(batch => -batch.length)
}
