// Looks for the cheapest way to bundle pieces onto boards. It only proposes: cutting.stet sees that
// each piece is cut and fits, and quotes.stet that it's no dearer than the plain order.
import ./cutting { kerf }
import ./dice { Dice }
import ./yard { Bundle, Yard }

// How many pieces of one length there are to cut.
pub data Demand { length: Int, count: Int }

// The longest come first.
pub fn demands_in(counts: Map<Int, Int>) -> List<Demand> {
  counts.map((length, count) => Demand { length, count }).sorted_by(demand => -demand.length)
}

// The server runs this search too, so its work is bounded, in steps and not in time.
const most_steps = 600_000
const steps_per_piece = 10_000
const start_count = 3

// Returns bundles of the same pieces that cost no more than these.
pub fn cheapest_bundles(plain: [Bundle], yard: Yard) -> List<Bundle> {
  var counts = Map<Int, Int>(), dice = Dice(), found = List<Packing>()
  for bundle in plain {
    for length in bundle.cut_lengths { counts.get_or_insert(length, 0) += bundle.count }
  }

  starts = ([Packing(plain, yard)] + first_tries(demands_in(counts), yard)).sorted_by(it => it.cost)
  steps = min(counts.values().sum() * steps_per_piece, most_steps) / start_count
  for start in starts[..min(start_count, starts.size)] {
    found.push(improved(start, yard, steps, edit dice))
  }

  found.min_by(it => it.cost)?.bundles else panic("there's at least one start")
}

// A quick figure for comparing layouts. The search can only do better.
pub fn estimate(demands: [Demand], yard: Yard) -> Int {
  first_tries(demands, yard).map(it => it.cost).min() else panic("every piece fits some board")
}

data Packing { bundles: List<Bundle>, wanted: List<Int>, cost: Int }

fn Packing.new(take bundles: List<Bundle>, yard: Yard) -> Packing {
  wanted = yard.wanted_by(bundles)
  Packing { cost: yard.best_deal(wanted).cost, bundles, wanted }
}

// The longest length that's cut sets the price of the spares, so there's a try for each choice.
fn first_tries(demands: [Demand], yard: Yard) -> List<Packing> {
  last = yard.supplies.size - 1
  first = if yard.spares == 0 { last } else { yard.shortest_for(demands[0].length) }
  List.filled_by(last + 1 - first, i => Packing(greedy(demands, yard, first + i), yard))
}

// Takes the longest piece that's left, and the board on which it and the others cost least per
// foot.
fn greedy(demands: [Demand], yard: Yard, longest: Int) -> List<Bundle> {
  var waiting = demands.map(it => it), supplies = yard.supplies[..longest + 1].map(it => it)
  var bundles = List<Bundle>(), taken = List<Take>()
  spare_share = supplies[longest].price * yard.spares / 100
  while not waiting.is_empty() {
    var best = 0, best_price = 1, best_used = 0
    for i in yard.shortest_for(waiting[0].length)..supplies.size {
      used = fill(waiting, supplies[i].length, edit taken)
      price = spare_share + if supplies[i].on_hand > 0 { 0 } else { supplies[i].price }
      if price * best_used < best_price * used { (best, best_price, best_used) = (i, price, used) }
    }

    _ = fill(waiting, supplies[best].length, edit taken)
    var count = if supplies[best].on_hand > 0 { supplies[best].on_hand } else { waiting[0].count }
    var cut_lengths = List<Int>()
    for it in taken {
      count = min(count, waiting[it.from].count / it.count)
      cut_lengths.grow_by(it.count, waiting[it.from].length)
    }

    for it in reverse taken {
      waiting[it.from].count -= it.count * count
      if waiting[it.from].count == 0 { _ = waiting.remove(it.from) }
    }

    supplies[best].on_hand -= count
    bundles.push(Bundle(cut_lengths, count))
  }

  bundles
}

// `from` is a demand's position.
data Take { from: Int, count: Int }

// Sets `taken` to the longest pieces that fit on a board, and returns their length.
fn fill(waiting: [Demand], length: Int, edit taken: List<Take>) -> Int {
  var room = length, used = 0, from = 0
  taken.clear()
  loop {
    from += waiting[from..].partition_point(demand => demand.length > room)
    demand = waiting.get(from) else return used
    count = min(demand.count, (room + kerf) / (demand.length + kerf))
    taken.push(Take { from, count })
    room -= count * (demand.length + kerf)
    used += count * demand.length
    from += 1
  }
}

// After this many trades in a row that don't help, it makes one anyway, to get out of the rut.
const patience = 150

// Again and again, takes a few boards' pieces and bundles them afresh.
fn improved(start: Packing, yard: Yard, steps: Int, edit dice: Dice) -> Packing {
  var best = copy start, packing = copy start, steps_left = steps, misses = 0
  while steps_left > 0 and best.cost > 0 {
    trade = propose(packing.bundles, yard, edit dice)
    steps_left -= yard.supplies.size + trade.made.size * trade.made.sum(it => it.cut_lengths.size)
    var wanted = copy packing.wanted, tightening = 0
    for it in trade.given {
      span = packing.bundles[it.from].span
      wanted[yard.shortest_for(span)] -= it.count * trade.times
      tightening -= it.count * span * span
    }

    for bundle in trade.made {
      wanted[yard.shortest_for(bundle.span)] += trade.times
      tightening += bundle.span * bundle.span
    }

    // At the same cost, it helps to fill some boards and empty others, which may go next time.
    cost = yard.best_deal(wanted).cost
    helps = cost < packing.cost or (cost == packing.cost and tightening > 0)
    misses += 1
    if not helps and misses < patience { continue }
    steps_left -= packing.bundles.size
    trade.apply(edit packing.bundles)
    (packing.wanted, packing.cost, misses) = (wanted, cost, 0)
    if cost < best.cost { best = packing }
  }

  best
}

// Gives up some bundles for others with the same pieces, and does that `times` over.
data Trade { given: List<Take>, made: List<Bundle>, times: Int }

fn propose(bundles: [Bundle], yard: Yard, edit dice: Dice) -> Trade {
  var given = List<Take>(), pieces = List<Int>()
  for _ in 0..1 + dice.below(4) {
    from = dice.below(bundles.size)
    if given.any(it => it.from == from) { continue }
    count = 1 + dice.below(min(bundles[from].count, 1 + dice.below(4)))
    given.push(Take { from, count })
    for _ in 0..count { pieces.extend(bundles[from].cut_lengths) }
  }

  most = given.map(it => bundles[it.from].count / it.count).min() else panic("one was given")
  times = if dice.below(2) == 0 { most } else { 1 + dice.below(most) }
  Trade { given, made: rebundled(pieces, yard, edit dice), times }
}

fn rebundled(take pieces: List<Int>, yard: Yard, edit dice: Dice) -> List<Bundle> {
  if dice.below(3) == 0 {
    pieces.sort_by(length => -length)
  } else {
    for i in 1..pieces.size { pieces.swap(i, dice.below(i + 1)) }
  }

  var made = List<Bundle>(), supply = -1
  while not pieces.is_empty() {
    shortest = yard.shortest_for(pieces[0])
    if supply < shortest or dice.below(3) == 0 {
      supply = shortest + dice.below(yard.supplies.size - shortest)
    }

    var room = yard.supplies[supply].length, cut_lengths = List<Int>()
    pieces.retain(length => {
      if length > room { return true }
      room -= length + kerf
      cut_lengths.push(length)
      false
    })

    made.push(Bundle(cut_lengths, 1))
  }

  made
}

fn Trade.apply(self, edit bundles: List<Bundle>) {
  for it in @given { bundles[it.from].count -= it.count * @times }
  for made in @made {
    cut_lengths = made.cut_lengths.sorted_by(length => -length)
    if bundles.find_where(it => it.span == made.span and it.cut_lengths == cut_lengths) is some(i) {
      bundles[i].count += @times
    } else {
      bundles.push(Bundle(cut_lengths, @times))
    }
  }

  bundles.retain(bundle => bundle.count > 0)
}
