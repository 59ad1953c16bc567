import random
import ./lengths { foot, inch }
import ./yard { Supply }

// What the boards of these lengths cost, from the words of NOTES.md.
fn plain_cost(lengths: [Int], yard: Yard) -> Int {
  spares = (lengths.size * yard.spares + 99) / 100
  yard.supplies.sum(it => {
    wanted = lengths.count(length => length == it.length)
      + if lengths.max() == it.length { spares } else { 0 }
    max(wanted - it.on_hand, 0) * it.price
  })
}

// Tries each piece on each board that has room for it, and on a new board of each length.
fn least_cost(pieces: [Int], lengths: List<Int>, rooms: List<Int>, yard: Yard) -> Int {
  piece = pieces.first() else return plain_cost(lengths, yard)
  var least = Int.max_value()
  for i, room in rooms {
    if room < piece + 2 { continue }
    var after = copy rooms
    after[i] -= piece + 2
    least = min(least, least_cost(pieces[1..], lengths, after, yard))
  }

  for it in yard.supplies {
    if it.length < piece { continue }
    least =
      min(least, least_cost(pieces[1..], lengths + [it.length], rooms + [it.length - piece], yard))
  }

  least
}

// A longer board may be the cheaper one.
fn some_yard(seed: u64) -> Yard {
  var rng = random.new(seed), supplies = List<Supply>()
  for feet in [6 + rng.below(4), 10 + rng.below(6), 16 + rng.below(9)] {
    supplies.push(Supply {
      length: feet * foot,
      price: feet * 20 * rng.below(12),
      on_hand: rng.below(2) * rng.below(4),
    })
  }

  Yard { supplies, spares: rng.below(2) * rng.below(26) }
}

fn sought_cost(bundles: [Bundle], yard: Yard) -> Int {
  found = cheapest_bundles(bundles, yard)
  recipes = yard.recipes(found)
  expect recipes.all(it => it.cut_lengths.sum() + 2 * (it.cut_lengths.size - 1) <= it.length)
  expect recipes.flat_map(it => copy it.cut_lengths).sorted()
    == bundles.flat_map(it => List.filled(it.count, it.span)).sorted()

  cost = plain_cost(recipes.map(it => it.length), yard)
  expect cost == yard.best_deal(yard.wanted_by(found)).cost
  cost
}

test "for five pieces, the search finds the least that they can cost" {
  seed = u64(each(0..100))
  var rng = random.new(seed + 1_000)
  pieces = List.filled_by(5, _ => 8 * inch * (1 + rng.below(18)))
  expect sought_cost(pieces.map(length => Bundle([length], 1)), some_yard(seed))
    == least_cost(pieces, [], [], some_yard(seed))
}

test "for many, it keeps each piece and costs no more than the estimate" (seed: u64) {
  var rng = random.new(seed), counts = Map<Int, Int>()
  for _ in 0..1 + rng.below(8) { counts[6 * inch + rng.below(15 * foot)] = 1 + rng.below(9) }
  bundles = counts.map((length, count) => Bundle([length], count))
  expect sought_cost(bundles, some_yard(seed)) <= estimate(demands_in(counts), some_yard(seed))
}

test "it finds a fit that taking the longest pieces first would miss" {
  // Each 16' board can hold one piece of each length, but the two longest leave 32" unused.
  bundles = [80, 60, 50].map(inches => Bundle([inches * inch], 12))
  expect sought_cost(bundles, Yard { supplies: [Supply { length: 16 * foot, price: 1 }] }) == 12
}
