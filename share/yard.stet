// The boards that a plan can be cut from. Once its pieces are in bundles, one for each board, this
// finds the cheapest boards for them.
import ./cutting { Recipe, kerf }
import ./plan { Boards }
import ./prices { PriceList }

pub data Supply { length: Int, price: Int, on_hand: Int = 0 }

// The shortest supply comes first. `spares` is a percentage.
pub data Yard { supplies: List<Supply>, spares: Int = 0 }

// This is only for a plan that has a total.
pub fn priced_yard(boards: Boards, prices: PriceList) -> Yard {
  var yard = yard_by_length(boards)
  for edit supply in yard.supplies {
    supply.price = prices.board_price(boards, supply.length) else panic("each length has a price")
    supply.on_hand = prices.on_hand(boards, supply.length)
  }

  Yard { ..yard, spares: prices.spares }
}

// Each board costs its length, so the cheapest order has the fewest feet.
pub fn yard_by_length(boards: Boards) -> Yard {
  Yard { supplies: Set.of(boards.stock.sorted()).map(length => Supply { length, price: length }) }
}

// Pieces that share a board, and how many boards are cut that way. `span` includes the saw cuts.
pub data Bundle { span: Int, cut_lengths: List<Int>, count: Int }

pub fn Bundle.new(take cut_lengths: List<Int>, count: Int) -> Bundle {
  Bundle { span: cut_lengths.sum(length => length + kerf) - kerf, cut_lengths, count }
}

// The position of the shortest supply that's long enough.
pub fn Yard.shortest_for(self, span: Int) -> Int {
  @supplies.find_where(supply => supply.length >= span) else panic("a bundle fits some board")
}

// For each supply, how many bundles fit it and no shorter one.
pub fn Yard.wanted_by(self, bundles: [Bundle]) -> List<Int> {
  var wanted = List.filled(@supplies.size, 0)
  for bundle in bundles { wanted[@shortest_for(bundle.span)] += bundle.count }
  wanted
}

// `longest` is the position of the longest supply that's cut, which the spares come from too.
pub data Deal { cost: Int, longest: Int }

// It can pay to cut one board that's longer than it has to be, if that makes the spares cheaper.
pub fn Yard.best_deal(self, wanted: [Int]) -> Deal {
  top = wanted.find_last_where(count => count > 0) else return Deal { cost: 0, longest: 0 }
  spares = (wanted.sum() * @spares).ceil_div(100)
  var best: Deal? = none
  for longest in top..@supplies.size {
    // The spares and the largest bundle take this length. From there down, a bundle takes a board
    // that's on hand if it can, since no smaller one would save more by it.
    var price = @supplies[longest].price, free = @supplies[longest].on_hand - spares - 1
    var cost = max(-free, 0) * price
    free = max(free, 0)
    for i in reverse 0..longest + 1 {
      if i < longest { free += @supplies[i].on_hand }
      price = min(price, @supplies[i].price)
      count = if i == top { wanted[i] - 1 } else { wanted[i] }
      cost += max(count - free, 0) * price
      free = max(free - count, 0)
    }

    if best is some(deal) and deal.cost <= cost { continue }
    best = Deal { cost, longest }
  }

  best else panic("at least one length was tried")
}

// Gives each bundle its board, at the best deal's cost.
pub fn Yard.recipes(self, bundles: [Bundle]) -> List<Recipe> {
  longest = @best_deal(@wanted_by(bundles)).longest
  var left = @supplies[..longest + 1].map(supply => supply), recipes = List<Recipe>()
  left[longest].on_hand -= (bundles.sum(bundle => bundle.count) * @spares).ceil_div(100)
  for bundle in bundles.sorted_by(bundle => -bundle.span) {
    shortest = @shortest_for(bundle.span)
    for _ in 0..bundle.count {
      chosen = if recipes.is_empty() { longest } else { shortest + cheapest(left[shortest..]) }
      left[chosen].on_hand -= 1
      recipes.push(Recipe { length: left[chosen].length, cut_lengths: bundle.cut_lengths })
    }
  }

  recipes
}

fn cheapest(supplies: [Supply]) -> Int {
  if supplies.find_where(supply => supply.on_hand > 0) is some(free) { return free }
  var best = 0
  for i, supply in supplies {
    if supply.price < supplies[best].price { best = i }
  }

  best
}
