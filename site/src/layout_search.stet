// Looks for layouts that cost less than a rival one. Again and again it makes up a row, lays that
// at regular intervals, and keeps the change if a quick estimate is no worse. It only proposes:
// thrifty.stet works out each finalist's real cost, and checks it.
import ../../share/dice { Dice }
import ../../share/packing
import ../../share/plan { Joint, Plan, Position, max_joints, shortest_piece }
import ../../share/prices { PriceList }
import ../../share/quotes
import ../../share/yard { Yard, priced_yard, yard_by_length }
import ./finishing { comfortable_length }

// The work is bounded in steps and not in time, so that every device finds the same layout. A step
// is about one turn of an inner loop. Counting them differently would change the layouts.
const climb_count = 6
const most_steps_per_climb = 600_000
const steps_per_crossing = 2_000  // A deck where few rows cross few joists has less to try.
const steps_to_vary = 40          // Every try costs this, so a climb ends even if none fits.

// A row's joints, from left to right.
type Row = List<Position>

// What a layout is held to.
data Search {
  rival: Plan,
  rival_rows: List<Row>,
  places: List<Position>,
  longest: Int,
  most_stubs: Int,
  most_lined_up: Int,
  yard: Yard,
  prices: PriceList,  // These are blank if any is missing.
}

// Lower is better. The estimate decides, then how many joints there are, and then how many lengths
// there are to measure. The estimate is of the boards and screws, since the joists don't change.
data Score { estimate: Int, joint_count: Int, length_count: Int }

Score is Ordered

data Layout { rows: List<Row>, score: Score }

// Half of the climbs begin from `other`, if that's within the rival's limits.
pub fn finalists(rival: Plan, other: Plan, prices: PriceList) -> List<Plan> {
  search = Search(rival, prices)
  starts = [rows_of(rival), rows_of(other)].filter_map(rows => search.judge(rows))
  if search.places.is_empty() or starts.is_empty() { return [] }

  var dice = Dice(), found = Set<List<Row>>()
  for climb in 0..climb_count {
    _ = found.add(search.climb(starts[climb % starts.size], edit dice).rows)
  }

  found.map(rows => with_rows(rival, rows))
}

fn Search.new(rival: Plan, prices: PriceList) -> Search {
  (rival_rows, is_priced) = (rows_of(rival), quotes.has_total(rival, prices))
  Search {
    places: rival.frame.joists.map(joist => joist.at).sorted(),
    longest: rival.boards.longest(),
    most_stubs: rival.pieces().count(piece => piece.length() < comfortable_length),
    most_lined_up: lined_up_count(rival_rows),
    yard: if is_priced { priced_yard(rival.boards, prices) } else { yard_by_length(rival.boards) },
    prices: if is_priced { prices } else { PriceList {} },
    rival,
    rival_rows,
  }
}

fn rows_of(plan: Plan) -> List<Row> {
  plan.rows().map(row => plan.joints_in(row).map(joint => joint.at))
}

fn with_rows(plan: Plan, rows: [Row]) -> Plan {
  finishing.with_joints(plan, plan.rows()
    .flat_map(row => rows[row - 1].map(at => Joint { row, at })))
}

// For the first half of its steps it explores: it changes every other row at once, and will take a
// layout that's a little worse. Then it settles, by going back to its best and only taking what's
// no worse, with changes to fewer rows too.
fn Search.climb(self, start: Layout, edit dice: Dice) -> Layout {
  var best = copy start, layout = copy start
  all_steps = min(most_steps_per_climb, steps_per_crossing * @places.size * start.rows.size)
  var steps_left = all_steps
  while steps_left > 0 {
    steps_left -= steps_to_vary
    is_settling = steps_left < all_steps / 2
    rows = @vary(layout.rows, is_settling, edit dice) else continue
    steps_left -= @steps_to_check(rows)
    tried = @judge(rows) else continue
    steps_left -= @steps_to_estimate(tried.score)

    slack = if is_settling { 0 } else { slack_for(start.score, steps_left, all_steps) }
    if tried.score <= layout.score or tried.score.estimate < layout.score.estimate + slack {
      layout = tried
    }

    if layout.score < best.score { best = layout }
    if is_settling and best.score < layout.score { layout = best }
  }

  best
}

// How much dearer a layout may be and still be taken, since a cheaper one may lie just beyond it.
// That's a thirtieth of the starting estimate at first, and falls evenly to nothing by halfway.
fn slack_for(start: Score, steps_left: Int, all_steps: Int) -> Int {
  start.estimate * (2 * steps_left - all_steps) / all_steps / 30
}

// `judge` looks at each piece. If joints may line up, it also looks at each joist for each row.
fn Search.steps_to_check(self, rows: [Row]) -> Int {
  piece_count = rows.sum(row => row.size + 1)
  if @most_lined_up > 0 { piece_count + rows.size * @places.size } else { piece_count }
}

// A packing tries each length of piece on each length of board. With spares, the estimate makes up
// to one packing for each length of board. Without them it makes just one, which is charged as two.
fn Search.steps_to_estimate(self, score: Score) -> Int {
  packing_count = if @yard.spares > 0 { @yard.supplies.size } else { 2 }
  score.length_count * @yard.supplies.size * packing_count
}

// Makes up a row by nudging one that's there, and lays it every `period` rows from `first` to
// `end`. It's none if that row is no change, or can't go at `first`.
fn Search.vary(self, rows: [Row], is_settling: Bool, edit dice: Dice) -> List<Row>? {
  period = if is_settling { 2 + dice.below(3) } else { 2 }
  first = dice.below(if is_settling and dice.below(2) == 0 { rows.size } else { period })
  end = if is_settling and dice.below(3) == 0 { first + 1 } else { rows.size }
  var row = copy rows[if dice.below(4) == 0 { dice.below(rows.size) } else { first }]
  for _ in 0..dice.below(4) { @nudge(edit row, edit dice) }
  if row == rows[first] or not @fits(row, first) { return none }

  neighbor = rows[if first == 0 { 1 } else { first - 1 }]
  if @most_lined_up == 0 and row.any(at => neighbor.has(at)) { return none }
  var varied = rows.map(it => it)
  for i in first..end by period { varied[i] = row }
  varied
}

// Adds a joint, takes one out, moves one, or moves all of those from one on.
fn Search.nudge(self, edit row: Row, edit dice: Dice) {
  to = @places[dice.below(@places.size)]
  nearby = row.partition_point(at => at < to) - dice.below(2)
  match dice.below(6) {
    0 => row.push(to)
    _ if not (0 <= nearby < row.size) => if row.is_empty() { row.push(to) }
    1 => _ = row.remove(nearby)
    2 => {
      shift = to - row[nearby]
      for i in nearby..row.size {
        wanted = row[i] + shift
        row[i] = @places[min(@places.partition_point(at => at < wanted), @places.size - 1)]
      }
    }
    else => row[nearby] = to
  }

  row.sort()
}

fn Search.piece_lengths(self, row: Row) -> List<Int> {
  List.filled_by(row.size + 1, i => {
    (if i < row.size { Int(row[i]) } else { @rival.outline.width })
      - if i > 0 { row[i - 1] } else { 0 }
  })
}

fn Search.fits(self, row: Row, index: Int) -> Bool {
  row.size <= @rival_rows[index].size + 1 and @piece_lengths(row).all(length => {
    shortest_piece <= length <= @longest and (length >= comfortable_length or @most_stubs > 0)
  })
}

// Scores the rows. It's none if they break a rule.
fn Search.judge(self, take rows: List<Row>) -> Layout? {
  var counts = Map<Int, Int>(), stubs = 0
  for i, row in rows {
    if row.size > @rival_rows[i].size + 1 { return none }
    for length in @piece_lengths(row) {
      counts.get_or_insert(length, 0) += 1
      if length < comfortable_length { stubs += 1 }
    }
  }

  joint_count = rows.sum(row => row.size)
  if stubs > @most_stubs or joint_count > max_joints or lined_up_count(rows) > @most_lined_up {
    return none
  }

  // As in any pattern, a row lines up with the one before no more than it has to.
  for i in 1..rows.size {
    shared = rows[i].count(at => rows[i - 1].has(at))
    if shared > 0 and shared > @fewest_shared(rows[i - 1]) { return none }
  }

  boards = packing.estimate(packing.demands_in(counts), @yard)
  screws = quotes.screw_line(@rival, @prices, joint_count).amount() else 0
  Layout {
    rows,
    score: Score { estimate: boards + screws, joint_count, length_count: counts.size },
  }
}

fn lined_up_count(rows: [Row]) -> Int {
  var count = 0
  for i, row in rows {
    count += row.count(
      at => (i > 0 and rows[i - 1].has(at)) or (i + 1 < rows.size and rows[i + 1].has(at))
    )
  }

  count
}

// How many of this row's joints the next one can't help lining up with.
fn Search.fewest_shared(self, before: Row) -> Int {
  // Each is a place that a row can reach, and the fewest that it shares on the way.
  var reached: List<(Int, Int)> = [(0, 0)]
  for at in @places {
    fewest = @fewest_up_to(reached, at) else continue
    reached.push((at, if before.has(at) { fewest + 1 } else { fewest }))
  }

  @fewest_up_to(reached, @rival.outline.width) else panic("the row before crosses the deck")
}

fn Search.fewest_up_to(self, reached: [(Int, Int)], to: Int) -> Int? {
  first = reached.partition_point(it => to - it.0 > @longest)
  end = reached.partition_point(it => to - it.0 >= shortest_piece)
  reached[first..end].min_by(it => it.1)?.1
}
