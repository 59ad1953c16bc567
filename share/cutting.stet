// Works out which pieces to cut from which boards. What to buy for that, with spares and without
// the boards on hand, is for quotes.stet.
import ./checks
import ./lengths { inch }
import ./plan { Plan, Stock }

// What the saw takes out between two pieces.
pub const kerf = inch / 8

// A piece to cut. `index` counts from 0 along its row.
pub data Cut { row: Int, index: Int, length: Int }

pub data Board { length: Int, cuts: List<Cut> }

// Row 3's second piece is 3B.
pub fn Cut.label(self) -> Text {
  letter = Char(u8('A' + @index % 26))
  "{@row}{"{letter}".repeat(@index / 26 + 1)}"
}

pub fn cuts_in(plan: Plan, row: Int) -> List<Cut> {
  // They're the row's pieces, counted from the left, and add up to the deck's width.
  claim result.map(cut => cut.length) == plan.pieces_in(row).map(piece => piece.to - piece.from)
  claim every i, cut in result { cut.row == row and cut.index == i }
  claim result.sum(cut => cut.length) == plan.outline.width
  claim if checks.is_ready(plan) and 1 <= row <= plan.row_count() {
    can_be_bought(result, plan.boards.stock)
  }

  pieces = plan.pieces_in(row)
  List.filled_by(pieces.size, index => Cut { row, index, length: pieces[index].length() })
}

fn all_cuts(plan: Plan) -> List<Cut> {
  // It has each row's cuts, once and in order, and no others.
  claim every row in 1..=plan.row_count() {
    result.filter(cut => cut.row == row) == cuts_in(plan, row)
  }

  claim every cut in result { 1 <= cut.row <= plan.row_count() }
  claim every row in 1..=plan.row_count() { length_in(result, row) == plan.outline.width }
  claim if checks.is_ready(plan) { can_be_bought(result, plan.boards.stock) }

  var cuts = List<Cut>()
  for row in 1..plan.row_count() + 1 {
    invariant every done in 1..row { length_in(cuts, done) == plan.outline.width }
    invariant if checks.is_ready(plan) { can_be_bought(cuts, plan.boards.stock) }
    invariant every cut in cuts { 1 <= cut.row < row }
    invariant every done in 1..row { cuts.filter(cut => cut.row == done) == cuts_in(plan, done) }

    cuts.append(cuts_in(plan, row))
  }

  cuts
}

spec fn length_in(cuts: [Cut], row: Int) -> Int {
  cuts.sum(cut => if cut.row == row { cut.length } else { 0 })
}

spec fn can_be_bought(cuts: [Cut], stock: Stock) -> Bool {
  every cut in cuts {
    any length in stock { cut.length <= length }
  }
}

// A cutting plan. `left_out` has the pieces that are longer than any board.
pub data Order { boards: List<Board>, left_out: List<Cut> }

// What the cut list promises of any order that it shows.
pub spec fn is_sound(order: Order, plan: Plan) -> Bool {
  // Whoever cuts all that it lists gets just enough for each row, and nothing for any other.
  listed = order.boards.flat_map(board => board.cuts) + order.left_out
  is_complete = is_permutation(listed, all_cuts(plan))
    and every row in 1..=plan.row_count() { length_in(listed, row) == plan.outline.width }

  // A plan that can be approved can be cut in full, from the lengths that it says are available.
  is_complete
    and (not checks.is_ready(plan) or order.left_out.is_empty())
    and (every cut in order.left_out {
      every length in plan.boards.stock { cut.length > length }
    })
    and every board in order.boards {
      (any length in plan.boards.stock { length == board.length })
        and board.cuts.sum(cut => cut.length + 2) <= board.length + 2
    }
}

// The plain order, which knows nothing of prices.
pub fn order_of(plan: Plan) -> Order {
  claim is_sound(result, plan)

  order_for(all_cuts(plan), plan.boards.stock)
}

// A board, and the lengths to cut from it.
pub data Recipe { length: Int, cut_lengths: List<Int> }

// Follows the recipes as far as they're sound, and cuts whatever they miss in the plain way.
pub fn order_following(plan: Plan, recipes: [Recipe]) -> Order {
  claim is_sound(result, plan)

  var boards = List<Board>(), waiting = all_cuts(plan)
  for recipe in recipes {
    invariant is_permutation(boards.flat_map(board => board.cuts) + waiting, all_cuts(plan))
    invariant every board in boards {
      (any length in plan.boards.stock { length == board.length })
        and board.cuts.sum(cut => cut.length + 2) <= board.length + 2
    }

    if not plan.boards.stock.any(length => length == recipe.length) { continue }
    board = follow(recipe, edit waiting)
    if not board.cuts.is_empty() { boards.push(board) }
  }

  rest = order_for(waiting, plan.boards.stock)
  prove if checks.is_ready(plan) { can_be_bought(waiting, plan.boards.stock) }
  prove if checks.is_ready(plan) { can_be_bought(rest.left_out, plan.boards.stock) }
  prove if checks.is_ready(plan) { rest.left_out.is_empty() }
  Order { boards: boards + rest.boards, left_out: rest.left_out }
}

fn follow(recipe: Recipe, edit waiting: List<Cut>) -> Board {
  claim is_permutation(result.cuts + waiting, old waiting)
  claim result.length == recipe.length
  claim if recipe.length >= 0 { result.cuts.sum(cut => cut.length + 2) <= recipe.length + 2 }

  var cuts = List<Cut>(), room = recipe.length + kerf
  for length in recipe.cut_lengths {
    invariant is_permutation(cuts + waiting, old waiting)
    invariant cuts.sum(it => it.length + 2) + room == recipe.length + 2
      and (room >= 0 or recipe.length < 0)

    if length + kerf > room { continue }
    at = waiting.find_where(cut => cut.length == length) else continue
    room -= length + kerf
    cuts.push(waiting.remove(at))
  }

  Board { length: recipe.length, cuts }
}

// Takes the longest piece that's left, and cuts whichever length it and the others fill best. That
// wastes little, though not always the least possible.
fn order_for(cuts: [Cut], stock: Stock) -> Order {
  // Every piece is cut just once, or is reported.
  claim is_permutation(result.boards.flat_map(board => board.cuts) + result.left_out, cuts)
  claim every cut in result.left_out {
    every length in stock { cut.length > length }
  }

  // Every board is available, and is long enough for its pieces and the saw cuts between them.
  claim every board in result.boards {
    (any length in stock { length == board.length })
      and board.cuts.size > 0
      and board.cuts.sum(cut => cut.length + 2) <= board.length + 2
  }

  var boards = List<Board>(), left_out = List<Cut>()
  var waiting = cuts.sorted_by(cut => -cut.length)
  while not waiting.is_empty() {
    invariant is_permutation(boards.flat_map(board => board.cuts) + left_out + waiting, cuts)

    if best_length(waiting, stock) is some(length) {
      (board, rest) = fill(length, waiting)
      boards.push(board)
      waiting = rest
    } else {
      left_out.push(waiting.remove(0))
    }
  }

  Order { boards, left_out }
}

// The length that has room for the first cut and wastes the smallest share, or the shortest of
// those.
fn best_length(waiting: [Cut], stock: Stock) -> Int? {
  long_enough = stock.filter(length => length >= waiting[0].length)
  Int(try long_enough.min_by(length => (offcut(length, waiting) * 1_000 / length, length)))
}

// Sawdust counts as waste too. The longest cuts come first, so it can jump to the next that fits.
fn offcut(length: Int, waiting: [Cut]) -> Int {
  var room = length + kerf, used = 0, next = 0
  loop {
    next += waiting[next..].partition_point(it => it.length + kerf > room)
    cut = waiting.get(next) else return length - used
    room -= cut.length + kerf
    used += cut.length
    next += 1
  }
}

// Returns a board with each cut that still fits on it, and the cuts that don't.
fn fill(length: Int, waiting: [Cut]) -> (Board, List<Cut>) {
  claim is_permutation(result.0.cuts + result.1, waiting)
  claim result.0.length == length
  claim if waiting.size > 0 and waiting[0].length <= length { result.0.cuts.size > 0 }
  claim if length >= 0 { result.0.cuts.sum(cut => cut.length + 2) <= length + 2 }

  var cuts = List<Cut>(), rest = List<Cut>(), room = length + kerf
  for cut in waiting {
    invariant cuts.sum(it => it.length + 2) + room == length + 2 and (room >= 0 or length < 0)

    if cut.length + kerf <= room {
      room -= cut.length + kerf
      cuts.push(cut)
    } else {
      rest.push(cut)
    }
  }

  (Board { length, cuts }, rest)
}

pub fn Order.piece_count(self) -> Int { @boards.sum(board => board.cuts.size) + @left_out.size }

// How many boards of one length are cut.
pub data Lot { length: Int, count: Int }

// The shortest come first.
pub fn Order.lots(self) -> List<Lot> {
  // Each length that's needed is listed once, with just as many boards as are cut from it.
  claim every lot in result {
    lot.count == @boards.count(board => board.length == lot.length)
  }

  claim every board in @boards {
    any lot in result { lot.length == board.length }
  }

  claim every lot in result { lot.count > 0 }
  claim every i, lot in result {
    every j in 0..i { result[j].length < lot.length }
  }

  var lots = List<Lot>()
  lengths = @boards.map(board => board.length).sorted()
  for done, length in lengths {
    invariant every lot in lots { done > 0 and lot.length <= lengths[done - 1] }
    invariant if done > 0 { lots.last()?.length == lengths[done - 1] }
    invariant every i, lot in lots {
      every j in 0..i { lots[j].length < lot.length }
    }

    if lots.last()?.length == length { continue }
    lots.push(Lot { length, count: @boards.count(board => board.length == length) })
  }

  lots
}

// The whole length of the boards that are cut, with their offcuts.
pub fn Order.length_cut(self) -> Int { @boards.sum(board => board.length) }

pub fn Order.waste_percent(self) -> Int {
  if @boards.is_empty() { return 0 }
  wasted = @length_cut() - @boards.sum(board => board.cuts.sum(cut => cut.length))
  (wasted * 100 + @length_cut() / 2) / @length_cut()
}

// Boards that are all cut the same way.
pub data Batch { length: Int, cut_lengths: List<Int>, boards: List<Board> }

pub fn Order.batches(self) -> List<Batch> {
  // Each board is in one batch, whose diagram shows how that board is cut.
  claim every board: Board {
    result.sum(batch => batch.boards.count(it => it == board)) == @boards.count(it => it == board)
  }

  claim every batch in result {
    every board in batch.boards {
      board.length == batch.length and board.cuts.map(cut => cut.length) == batch.cut_lengths
    }
  }

  var batches = Map<(Int, List<Int>), Batch>()
  for done, board in @boards {
    invariant every counted: Board {
      batches.values().sum(batch => batch.boards.count(it => it == counted))
        == @boards[..done].count(it => it == counted)
    }

    invariant every key, batch in batches {
      key.0 == batch.length and key.1 == batch.cut_lengths and every it in batch.boards {
        it.length == batch.length and it.cuts.map(cut => cut.length) == batch.cut_lengths
      }
    }

    cut_lengths = board.cuts.map(cut => cut.length)
    batch = Batch { length: board.length, cut_lengths, boards: [] }
    batches.get_or_insert((board.length, copy cut_lengths), batch).boards.push(board)
  }

  batches.values().sorted_by(batch => -batch.length)
}
