import random
import tasks
import ./cells { Dialect }
import ./dependencies { Search }
import ./offers { Move }
import ./tables

fn offer(key: Key, cost: Int, gains: [(Size, Int)]) -> Offer {
  Offer { key, cost, moves: gains.map(((column, gain)) => Move { column, gain }) }
}

test "a chain of dependencies becomes a chain of tables, in the order of the join" {
  found = plan(3, [offer([1], 5, [(0, 90)]), offer([2], 20, [(0, 80), (1, 40)])])
  expect found.lookups == [Lookup { key: [2], moved: [1] }, Lookup { key: [1], moved: [0] }]
  expect found.saving == 105
}

test "of two columns that determine each other, the cheaper one stays" {
  found = plan(2, [offer([0], 30, [(1, 40)]), offer([1], 5, [(0, 200)])])
  expect found.lookups == [Lookup { key: [1], moved: [0] }]
}

test "the greatest single saving gives way to two that add up to more" {
  found = plan(3, [offer([0], 1, [(2, 60)]), offer([1], 1, [(0, 60)]), offer([2], 1, [(0, 70)])])
  expect found.lookups == [Lookup { key: [1], moved: [0] }, Lookup { key: [0], moved: [2] }]
  expect found.saving == 118
}

// What it saves to give the columns these offers, or none if they couldn't be joined again.
fn model_saving(offers: [Offer], homes: [Size?]) -> Int? {
  var is_known = homes.map(home => home is none), saving = 0
  for _ in homes {
    for column, home in homes {
      if home is some(at) and offers[at].key.all(part => is_known[part]) { is_known[column] = true }
    }
  }

  if is_known.has(false) { return none }
  for at, offer in offers {
    taken = offer.moves.filter(move => homes[move.column] == at)
    if not taken.is_empty() { saving += taken.sum(move => move.gain) - offer.cost }
  }

  saving
}

fn model_best(offers: [Offer], homes: List<Size?>) -> Int {
  if homes.size == 5 { return model_saving(offers, homes) else 0 }
  var next = copy homes
  next.push(none)
  var best = model_best(offers, next)
  for at, offer in offers {
    if offer.moves.any(move => move.column == homes.size) {
      next[homes.size] = at
      best = max(best, model_best(offers, next))
    }
  }

  best
}

test "no plan saves more than one that's said to be the best" {
  var rng = random.new(1), improved = 0
  for _ in 0..400 {
    offers = List.filled_by(2 + rng.below(5), _ => random_offer(edit rng))
    best = model_best(offers, [])
    found = plan(5, offers)
    expect found.is_best and found.saving == best
    hurried = plan(5, offers, max_steps: 0)
    expect hurried.saving == best or (hurried.saving < best and not hurried.is_best)
    if hurried.saving < best { improved += 1 }
  }

  // Some of these have to need the exhaustive search, or it wouldn't be tested.
  expect improved >= 3
}

// What these lookups save, or none if one isn't on offer or can't be joined in its turn.
fn saving_of(offers: [Offer], lookups: [Lookup]) -> Int? {
  var away = lookups.flat_map(lookup => lookup.moved), saving = 0
  if Set.of(away).size < away.size { return none }
  for lookup in lookups {
    if lookup.key.any(column => away.has(column)) { return none }
    away.retain(column => not lookup.moved.has(column))
    taken = try offers.first_where(offered => offered.key == lookup.key)
    for column in lookup.moved {
      saving += (try taken.moves.first_where(move => move.column == column)).gain
    }

    saving -= taken.cost
  }

  saving
}

test "wherever the steps run out, the plan can be joined, and only the best is called the best" {
  set_time_limit(120s)
  var rng = random.new(2), stopped_after_a_gain = 0, stopped_short_of_the_best = 0
  for _ in 0..600 {
    var offers = List.filled_by(4 + rng.below(8), _ => random_offer(edit rng))
    offers.sort_by(offered => offered.key)
    offers.dedup_by(offered => offered.key)
    best = model_best(offers, [])
    first_saving = plan(5, offers, max_steps: 0).saving
    var max_steps = 0, previous = first_saving
    loop {
      found = plan(5, offers, max_steps)
      expect saving_of(offers, found.lookups) == found.saving
      expect previous <= found.saving <= best
      if found.is_best {
        expect found.saving == best
        break
      }

      if found.saving > first_saving { stopped_after_a_gain += 1 }
      if max_steps > 0 and found.saving < best { stopped_short_of_the_best += 1 }

      // Every choice takes at least this many steps, so the search is stopped at each in turn.
      max_steps += offers.size * steps_per_offer
      previous = found.saving
    }
  }

  expect stopped_after_a_gain >= 100 and stopped_short_of_the_best >= 100
}

fn random_offer(edit rng: random.Rng) -> Offer {
  var key: Key = [rng.below(5), rng.below(5)], moves = List<Move>()
  key.sort()
  key.dedup()
  for column in 0..5 {
    if not key.has(column) and rng.below(3) > 0 {
      moves.push(Move { column, gain: 1 + rng.below(20) })
    }
  }

  Offer { key, cost: 1 + rng.below(20), moves }
}

// The planner should take about a second. This fails if it takes ten.
fn plan_in_time(width: Size, offers: [Offer], max_steps: Int = usual_steps) -> Plan {
  tasks.isolated(limits: tasks.Limits { cpu: :total(10s) }, () => plan(width, offers, max_steps))
}

// In so few rows, most pairs determine many columns by chance.
test "a survey of ten people with 250 questions is planned in time" {
  set_time_limit(120s)
  var rng = random.new(1), text = ""
  choices = List.filled_by(250, _ => rng.between(2, 7))
  for _ in 0..10 {
    text += choices.map(count => "answer {rng.below(count)}").join(",") + "\n"
  }

  source = tables.read_table(text, Dialect { has_header: false })
  priced = offers.collect(source, dependencies.discover(source, Search {}))
  found = plan_in_time(choices.size, priced)
  expect found.saving > 0 and saving_of(priced, found.lookups) == found.saving
}

// From a few offers with many moves to many offers with one. In half of the shapes an offer only
// moves columns near its key, so that a good plan has many tables.
fn offers_of_any_shape(edit rng: random.Rng, width: Size) -> List<Offer> {
  reach = if rng.chance(0.5) { width - 2 } else { rng.between(2, 6) }
  move_count = rng.between(1, reach)
  count = rng.between(1, 2_000_000 / (move_count + steps_per_offer))
  keys = List.filled_by(count, _ => Set.of([rng.below(width), rng.below(width)]).keys().sorted())
  Set.of(keys).keys().map(key => {
    gains = List.filled_by(move_count, at => (Size((key[0] + at + 1) % width), 1 + rng.below(99)))
    offer(
      key.map(column => Size(column)),
      1 + rng.below(20),
      gains.filter(gain => not key.has(gain.0)),
    )
  })
}

test "whatever the offers are like, a plan is found in time, and can be joined" {
  set_time_limit(120s)
  var rng = random.new(each(0..4))
  width = each(30, 300, 3000)
  drawn = offers_of_any_shape(edit rng, width)
  found = plan_in_time(width, drawn)
  expect found.saving > 0 and saving_of(drawn, found.lookups) == found.saving
}

test "wherever the greedy search is stopped, the plan can be joined, and the best is still found" {
  set_time_limit(120s)
  var rng = random.new(3)
  for _ in 0..100 {
    var offers = List.filled_by(4 + rng.below(8), _ => random_offer(edit rng))
    offers.sort_by(offered => offered.key)
    offers.dedup_by(offered => offered.key)
    best = model_best(offers, [])
    for max_greedy_steps in 0..1000 by steps_per_offer {
      hurried = plan(5, offers, 0, max_greedy_steps)
      expect saving_of(offers, hurried.lookups) == hurried.saving
      expect (hurried.saving > 0) == (best > 0)
      expect plan(5, offers, max_greedy_steps: max_greedy_steps).saving == best
    }
  }
}

test "with no steps at all, every table that's independent of the others is still made" {
  pairs = List.filled_by(50, at => offer([2 * at], 5, [(2 * at + 1, 10 + at)]))
  found = plan(100, pairs, max_steps: 0, max_greedy_steps: 0)
  expect found.lookups.size == 50 and not found.is_best
}
