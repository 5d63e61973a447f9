// Chooses among the offers. Each column stays in the main table or moves to one lookup table, and
// a key's own columns may move too, as long as no column is needed to find itself.
import ./groups { Key }
import ./offers { Offer }

pub data Lookup { key: Key, moved: List<Size> }

// The lookups are in an order that they can be joined in: each one's key is in the main table or
// has moved to an earlier one. `is_best` says that every other plan has been ruled out.
pub data Plan { lookups: List<Lookup>, saving: Int, is_best: Bool }

// Finding the best plan takes exponential time in general, so a greedy search and then an
// exhaustive one are each given about a second. That's counted in steps, so that a file is split in
// the same way on every machine.
const usual_steps = 150_000_000
const steps_per_offer = 8
const steps_per_link = 4  // for each column that a key is reached through

pub spec fn Lookup.is_among(self, offers: [Offer]) -> Bool {
  any offer in offers {
    offer.key == @key and every column in @moved {
      any move in offer.moves { move.column == column }
    }
  }
}

pub fn plan(
  width: Size,
  offers: [Offer],
  max_steps: Int = usual_steps,
  max_greedy_steps: Int = usual_steps,
) -> Plan {
  // Wherever the search stops, it has only moved columns as it was offered.
  claim every lookup in result.lookups { lookup.is_among(offers) }

  var good = Choice(width, offers)
  good.improve(offers, max_greedy_steps)
  var search = Exhaustive(width, offers, good, max_steps)
  search.decide(offers, 0)
  Plan {
    lookups: search.best.lookups(offers),
    saving: search.best.saving,
    is_best: not search.was_cut_short,
  }
}

// A search pays for each offer that it weighs, and weighs none once its budget is spent.
type Budget { steps_left: Int }

fn Budget.is_spent(self) -> Bool { @steps_left <= 0 }

fn Budget.pay_for(edit self, offer: Offer, needed: Set<Size>) {
  @steps_left -= least_steps(offer) + steps_per_link * (needed.size - offer.key.size)
}

fn least_steps(offer: Offer) -> Int { steps_per_offer + offer.moves.size }

// Where a column has moved to, and what that gains.
type Home { offer: Size, gain: Int }

// `loads` is how many columns have moved to each offer. One with none isn't paid for.
type Choice { homes: List<Home?>, loads: List<Size>, saving: Int = 0 }

spec fn is_offered(offers: [Offer], column: Int, home: Home?) -> Bool {
  if home is some(found) {
    offers.get(found.offer) is some(offer) and any move in offer.moves { move.column == column }
  }
}

spec fn Choice.keeps_to(self, offers: [Offer]) -> Bool {
  every column, home in @homes { is_offered(offers, column, home) }
}

fn Choice.new(width: Size, offers: [Offer]) -> Choice {
  Choice { homes: List<Home?>.filled(width, none), loads: List<Size>.filled(offers.size, 0) }
}

// Moves a column, or brings it back to the main table if `home` is none.
fn Choice.place(edit self, offers: [Offer], column: Size, home: Home?) {
  proved require @keeps_to(offers) and is_offered(offers, column, home)
  claim @keeps_to(offers)

  if @homes[column] is some(former) {
    @loads[former.offer] -= 1
    @saving -= former.gain
    if @loads[former.offer] == 0 { @saving += offers[former.offer].cost }
  }

  if home is some(next) {
    if @loads[next.offer] == 0 { @saving -= offers[next.offer].cost }
    @loads[next.offer] += 1
    @saving += next.gain
  }

  @homes[column] = home
}

// The columns that a join needs before it can use this offer. None of them may move to it.
fn Choice.needed_for(self, offers: [Offer], offer: Size) -> Set<Size> {
  var needed = Set<Size>(), pending = copy offers[offer].key
  while pending.pop() is some(column) {
    if needed.add(column) and @homes[column] is some(home) {
      pending.extend(offers[home.offer].key)
    }
  }

  needed
}

// Moves every column to this offer that gains more there. Returns where they were.
fn Choice.accept(
  edit self,
  offers: [Offer],
  offer: Size,
  edit budget: Budget,
) -> List<(Size, Home?)> {
  proved require @keeps_to(offers)
  claim @keeps_to(offers) and every entry in result { is_offered(offers, entry.0, entry.1) }

  needed = @needed_for(offers, offer)
  budget.pay_for(offers[offer], needed)
  var former = List<(Size, Home?)>()
  for move in offers[offer].moves {
    if move.gain <= (@homes[move.column]?.gain else 0) or needed.has(move.column) { continue }
    former.push((move.column, @homes[move.column]))
    @place(offers, move.column, Home { offer, gain: move.gain })
  }

  former
}

// How much more would be saved by accepting this offer.
fn Choice.gain_from(edit self, offers: [Offer], offer: Size, edit budget: Budget) -> Int {
  proved require @keeps_to(offers)
  claim @keeps_to(offers)

  former = @accept(offers, offer, edit budget)
  saving_with = @saving
  for (column, home) in former { @place(offers, column, home) }
  saving_with - @saving
}

// Accepts the offer that saves the most, again and again until none saves anything.
fn Choice.fill(edit self, offers: [Offer], barred: Size?, edit budget: Budget) {
  proved require @keeps_to(offers)
  claim @keeps_to(offers)

  loop {
    var best: Size? = none, best_gain = 0
    for offer in 0..offers.size {
      if budget.is_spent() { return }
      if offer == barred { continue }
      gain = @gain_from(offers, offer, edit budget)
      if gain > best_gain { (best, best_gain) = (offer, gain) }
    }

    _ = @accept(offers, best else return, edit budget)
  }
}

// Ranks the offers just once, and accepts each in turn if it still saves anything.
fn Choice.fill_in_haste(edit self, offers: [Offer], max_steps: Int) {
  proved require @keeps_to(offers)
  claim @keeps_to(offers)

  // It may weigh an offer three times, and has the steps for that however many there are.
  var budget = Budget { steps_left: max_steps + 3 * offers.sum(least_steps) }
  var ranked = List<(Size, Int)>()
  for offer in 0..offers.size {
    if budget.is_spent() { return }
    gain = @gain_from(offers, offer, edit budget)
    if gain > 0 { ranked.push((offer, gain)) }
  }

  ranked.sort_by(((_, gain)) => -gain)
  for (offer, _) in ranked {
    if budget.is_spent() { return }
    if @gain_from(offers, offer, edit budget) > 0 { _ = @accept(offers, offer, edit budget) }
  }
}

// The greatest single saving can stand in the way of two that add up to more. So after filling,
// this tries to do without each table in turn.
fn Choice.improve(edit self, offers: [Offer], max_steps: Int) {
  proved require @keeps_to(offers)
  claim @keeps_to(offers)

  var budget = Budget { steps_left: max_steps }
  @fill(offers, none, edit budget)

  // With very many offers, the steps run out after the first few tables.
  if budget.is_spent() { @fill_in_haste(offers, max_steps) }
  loop {
    saving_before = @saving
    for offer in 0..offers.size {
      if budget.is_spent() { return }
      if @loads[offer] == 0 { continue }
      var trial = copy self
      for column, home in @homes {
        if home?.offer == offer { trial.place(offers, column, none) }
      }

      trial.fill(offers, offer, edit budget)
      trial.fill(offers, none, edit budget)
      if trial.saving > @saving { self = trial }
    }

    if @saving == saving_before { return }
  }
}

fn Choice.lookups(self, offers: [Offer]) -> List<Lookup> {
  proved require @keeps_to(offers)
  claim every lookup in result { lookup.is_among(offers) }

  var moved = Map<Size, List<Size>>()
  for column, home in @homes {
    invariant every offer, columns in moved {
      every earlier in columns { is_offered(offers, earlier, Home { offer, gain: 0 }) }
    }

    if home is some(found) { moved.get_or_insert(found.offer, []).push(column) }
  }

  // A table needs more columns than any table that it's reached through.
  moved.keys()
    .sorted_by(offer => @needed_for(offers, offer).size)
    .map(offer => Lookup { key: offers[offer].key, moved: moved[offer] })
}

// A branch-and-bound search through every choice of homes, for one that beats `best`.
type Exhaustive {
  best: Choice,
  current: Choice,
  options: List<List<Home>>,  // for each column, with the greatest gain first
  order: List<Size>,          // the columns that can move, in the order that they're decided
  is_decided: List<Bool>,
  budget: Budget,
  was_cut_short: Bool = false,
}

spec fn are_offered(offers: [Offer], options: [List<Home>]) -> Bool {
  every column, homes in options {
    every home in homes { is_offered(offers, column, home) }
  }
}

spec fn Exhaustive.keeps_to(self, offers: [Offer]) -> Bool {
  @best.keeps_to(offers) and @current.keeps_to(offers) and are_offered(offers, @options)
}

fn Exhaustive.new(width: Size, offers: [Offer], best: Choice, max_steps: Int) -> Exhaustive {
  proved require best.keeps_to(offers)
  claim result.keeps_to(offers)

  var options = List.filled(width, List<Home>())
  for position, offer in offers {
    invariant are_offered(offers, options)

    for move in offer.moves {
      options[move.column].push(Home { offer: position, gain: move.gain })
    }
  }

  for edit homes in options { homes.sort_by(home => -home.gain) }

  order = List
    .filled_by(width, column => Size(column))
    .filter(column => not options[column].is_empty())
    .sorted_by(column => -options[column][0].gain)
  Exhaustive {
    best,
    current: Choice(width, offers),
    options,
    order,
    is_decided: List.filled(width, false),
    budget: Budget { steps_left: max_steps },
  }
}

// Tries every home for the columns from `depth` on. Each level takes a step for every column, so
// the limit on steps limits the depth too.
fn Exhaustive.decide(edit self, offers: [Offer], depth: Size) {
  proved require @keeps_to(offers)
  claim @keeps_to(offers)

  if @current.saving > @best.saving { @best = @current }
  if depth == @order.size { return }
  most = @most_to_gain(offers) else {
    @was_cut_short = true
    return
  }

  if @current.saving + most <= @best.saving { return }

  column = @order[depth]
  @is_decided[column] = true
  for home in copy @options[column] {
    if @was_cut_short { break }
    if @current.needed_for(offers, home.offer).has(column) { continue }
    @current.place(offers, column, home)
    @decide(offers, depth + 1)
    @current.place(offers, column, none)
  }

  @decide(offers, depth + 1)
  @is_decided[column] = false
}

// No choice for the undecided columns can save more than this. Each is given its best home, and
// pays its share of any table that isn't paid for yet, as if all that can join it did. Returns
// none if the steps run out.
fn Exhaustive.most_to_gain(edit self, offers: [Offer]) -> Int? {
  var most = List.filled(@options.size, 0)
  @budget.steps_left -= most.size
  for position, offer in offers {
    if @budget.is_spent() { return none }
    needed = @current.needed_for(offers, position)
    @budget.pay_for(offer, needed)
    open = offer.moves.filter(move => not @is_decided[move.column] and not needed.has(move.column))
    total = open.sum(move => move.gain)
    cost = if @current.loads[position] == 0 { offer.cost } else { 0 }
    if total <= cost { continue }
    for move in open {
      share = Int(i128(cost) * move.gain / total)
      most[move.column] = max(most[move.column], move.gain - share)
    }
  }

  most.sum()
}
