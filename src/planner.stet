// Chooses among the offers. Each column stays in the main table or moves to one lookup table, and
// a key's own columns may move too, as long as no column is needed to find itself.
import ./groups { Key }
import ./offers { Offer }

pub data Lookup { key: Key, moved: List<Size> }

// The lookups are in an order that they can be joined in: each one's key is in the main table or
// has moved to an earlier one.
pub data Plan { lookups: List<Lookup>, saving: Int }

pub fn plan(width: Size, offers: [Offer]) -> Plan {
  var choice = Choice(width, offers)
  choice.improve(offers)
  Plan { lookups: choice.lookups(offers), saving: choice.saving }
}

// Where a column has moved to, and what that gains.
type Home { offer: Size, gain: Int }

// `loads` is how many columns have moved to each offer. One with none isn't paid for.
type Choice { homes: List<Home?>, loads: List<Size>, saving: Int = 0 }

fn Choice.new(width: Size, offers: [Offer]) -> Choice {
  Choice { homes: List<Home?>.filled(width, none), loads: List<Size>.filled(offers.size, 0) }
}

// Moves a column, or brings it back to the main table if `home` is none.
fn Choice.place(edit self, offers: [Offer], column: Size, home: Home?) {
  if @homes[column] is some(former) {
    @loads[former.offer] -= 1
    @saving -= former.gain
    if @loads[former.offer] == 0 { @saving += offers[former.offer].cost }
  }

  if home is some(next) {
    if @loads[next.offer] == 0 { @saving -= offers[next.offer].cost }
    @loads[next.offer] += 1
    @saving += next.gain
  }

  @homes[column] = home
}

// The columns that a join needs before it can use this offer. None of them may move to it.
fn Choice.needed_for(self, offers: [Offer], offer: Size) -> List<Size> {
  var needed = copy offers[offer].key, at = 0
  while at < needed.size {
    if @homes[needed[at]] is some(home) {
      for column in offers[home.offer].key { needed.push_unique(column) }
    }

    at += 1
  }

  needed
}

// Moves every column to this offer that gains more there. Returns where they were.
fn Choice.accept(edit self, offers: [Offer], offer: Size) -> List<(Size, Home?)> {
  needed = @needed_for(offers, offer)
  var former = List<(Size, Home?)>()
  for move in offers[offer].moves {
    if move.gain <= (@homes[move.column]?.gain else 0) or needed.has(move.column) { continue }
    former.push((move.column, @homes[move.column]))
    @place(offers, move.column, Home { offer, gain: move.gain })
  }

  former
}

// Accepts the offer that saves the most, again and again until none saves anything.
fn Choice.fill(edit self, offers: [Offer], barred: Size?) {
  loop {
    var best: Size? = none, best_saving = @saving
    for offer in 0..offers.size {
      if offer == barred { continue }
      former = @accept(offers, offer)
      if @saving > best_saving { (best, best_saving) = (offer, @saving) }
      for (column, home) in former { @place(offers, column, home) }
    }

    _ = @accept(offers, best else return)
  }
}

// The greatest single saving can stand in the way of two that add up to more. So after filling,
// this tries to do without each table in turn.
fn Choice.improve(edit self, offers: [Offer]) {
  @fill(offers, none)
  loop {
    saving_before = @saving
    for offer in 0..offers.size {
      if @loads[offer] == 0 { continue }
      var trial = copy self
      for column, home in @homes {
        if home?.offer == offer { trial.place(offers, column, none) }
      }

      trial.fill(offers, offer)
      trial.fill(offers, none)
      if trial.saving > @saving { self = trial }
    }

    if @saving == saving_before { return }
  }
}

fn Choice.lookups(self, offers: [Offer]) -> List<Lookup> {
  var moved = Map<Size, List<Size>>()
  for column, home in @homes {
    if home is some(found) { moved.get_or_insert(found.offer, []).push(column) }
  }

  // A table needs more columns than any table that it's reached through.
  moved.keys()
    .sorted_by(offer => @needed_for(offers, offer).size)
    .map(offer => Lookup { key: offers[offer].key, moved: moved[offer] })
}
