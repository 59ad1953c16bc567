import ./lengths { foot }
import ./plan { StockLength, porch }

fn cuts_of(inches: [Int]) -> List<Cut> {
  List.filled_by(inches.size, i => Cut { row: i + 1, index: 0, length: inches[i] * inch })
}

fn feet_cut(inches: [Int], stock: Stock = [8 * foot, 12 * foot, 16 * foot]) -> List<Int> {
  order_for(cuts_of(inches), stock).boards.map(board => board.length / foot)
}

test "a piece that's a whole board needs no saw cut, but two halves do" {
  expect feet_cut([96], [8 * foot]) == [8]
  expect feet_cut([48, 48], [8 * foot]) == [8, 8]
  expect feet_cut([48, 47], [8 * foot]) == [8]
}

test "short pieces come out of what the long ones leave" {
  expect feet_cut([60, 130, 96, 60, 130]) == [16, 16, 8]
}

test "a piece that no board can make is reported, and not counted as waste" {
  order = order_for(cuts_of([200, 72]), [8 * foot])
  expect order.left_out.map(cut => cut.label()) == ["1A"] and order.waste_percent() == 25
  expect order_for(cuts_of([200]), [8 * foot]).waste_percent() == 0
}

test "a row can have more pieces than there are letters" {
  expect Cut { row: 3, index: 1, length: 1 }.label() == "3B"
  expect Cut { row: 3, index: 27, length: 1 }.label() == "3BB"
}

test "every piece is in one batch, on a board that it fits" (inches: List<u8>, stock: Stock) {
  cuts = cuts_of(inches.map(it => Int(it) + 6))
  order = order_for(cuts, stock)
  boards = order.batches().flat_map(batch => copy batch.boards)
  listed = boards.flat_map(board => copy board.cuts) + order.left_out
  expect listed.sorted_by(cut => cut.row) == cuts
  expect boards.all(
    board => board.cuts.sum(cut => cut.length) + 2 * (board.cuts.size - 1) <= board.length
  )
}

test "a board's offcut is what filling it would leave" (inches: List<u8>, length: StockLength) {
  waiting = cuts_of(inches.map(it => Int(it) + 6)).sorted_by(cut => -cut.length)
  expect offcut(length, waiting) == length - fill(length, waiting).0.cuts.sum(cut => cut.length)
}

test "a recipe can't use a board that isn't available, overfill one or lose a piece" {
  recipes = [
    Recipe { length: 16 * foot, cut_lengths: [12 * foot] },
    Recipe { length: 12 * foot, cut_lengths: [12 * foot, 12 * foot] },
    Recipe { length: 12 * foot, cut_lengths: [foot] },
  ]
  expect order_following(porch(), recipes) == order_of(porch())
}
