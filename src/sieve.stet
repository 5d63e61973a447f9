// A quick way to rule columns out before a key's large groups are made or read. Two rows *conflict*
// if they have the same key and differ in a column. If no row is in two conflicts, there are at
// least as many exceptions as conflicts. The sieve looks for them in a sample from all over the
// file, so the order of the rows doesn't matter to it.
import parallel
import random
import ./groups { same_key, spelled_alike }
import ./spoilers { Suspect }
import ./tables { Code, Row, Table }

// A *place* is a position in `sample`. The sample's cells are copied, so that they're close
// together.
pub type Sieve {
  sample: List<Row>,
  keys: List<List<Code>>,     // for each column, the value code at each place
  cells: List<List<u8>>,      // for each place, the low byte of each column's code
  rarities: List<Rarities?>,  // for each column that's nearly all one value
}

// A sample has too few of a column's rare rows, so the first of them are listed.
type Rarities {
  rows: List<Row>,
  is_common: List<Bool>,  // for each place
}

// If one row in 32 is rare, this many have about twice the conflicts that the usual limit allows.
const sample_size = 8192
const rarity = 32

// The sample is read in rounds of this many rows, for as long as each has enough that share a key.
const round_size = 512
const least_couples = 8

// `commonest` has each column's commonest code, and `limit` is the most exceptions that count.
pub fn Sieve.new(source: Table, commonest: [Code?], limit: Size) -> Sieve {
  var sample = List.filled_by(source.row_count(), row => Row(row)), rng = random.new(0)
  rng.shuffle(edit sample)
  sample.truncate(sample_size)
  Sieve {
    sample,
    keys: parallel.map(source.columns, column => sample.map(row => column.value_codes()[row])),
    cells: parallel.map(sample, row => source.columns.map(column => u8.wrap(column.codes[row]))),
    rarities: parallel.filled_by(source.columns.size, column => {
      find_rarities(source.columns[column].codes, commonest[column], sample, limit)
    }),
  }
}

fn find_rarities(codes: [Code], commonest: Code?, sample: [Row], limit: Size) -> Rarities? {
  if codes.count(code => code != commonest) > codes.size / rarity { return none }

  // Twice the limit allows for those that turn out to be in no conflict.
  rows = spoilers.rare_rows(codes, commonest)
  Rarities {
    rows: copy rows.first_items(2 * (min(limit, rows.size) + 2)),
    is_common: sample.map(row => codes[row] == commonest),
  }
}

// The value codes of a key's columns, by row or by place. A single column stands for both.
type Keys { first: [Code], second: [Code] }

fn Keys.get(self, at: Int) -> (Code, Code) { (@first[at], @second[at]) }

fn tag(key: (Code, Code)) -> u8 { u8.wrap(key.0 *% 17 +% key.1) }

// Two rows that have the same key.
type Couple = (Row, Row)

pub spec fn has_conflict(source: Table, key: [Size], column: Size) -> Bool {
  any a: Row {
    any b: Row {
      same_key(source, key, a, b) and not spelled_alike(source, column, a, b)
    }
  }
}

// For each column, returns whether it was found to have more exceptions than its limit.
pub fn Sieve.rule_out(self, source: Table, key: [Size], suspects: [Suspect]) -> List<Bool> {
  proved require 1 <= key.size <= 2
  claim every column, is_out in result {
    if is_out { has_conflict(source, key, column) }
  }

  (first, second) = (key[0], key[key.size - 1])
  by_place = Keys { first: @keys[first], second: @keys[second] }
  by_row = Keys {
    first: source.columns[first].value_codes(),
    second: source.columns[second].value_codes(),
  }

  (couples, counts) = @count_conflicts(by_place, suspects)
  var ruled_out = List.filled(source.columns.size, false), tags = List<u8>()
  if couples.size < least_couples { return ruled_out }
  for suspect in suspects {
    (column, limit) = (suspect.column, suspect.limit)
    codes = source.columns[column].codes
    if counts[column] > limit {
      ruled_out[column] = couples.any(couple => is_conflict(couple, by_row, codes))
    } else if @rarities[column] is some(rare) and rare.rows.size > limit {
      if tags.is_empty() {
        tags = List.filled_by(@sample.size, place => tag(by_place.get(place)))
      }

      if @find_excess(rare, limit, by_row, by_place, tags) is some(couple) {
        ruled_out[column] = is_conflict(couple, by_row, codes)
      }
    }
  }

  ruled_out
}

// Whatever the sample says, a column is only ruled out with a conflict in the table itself.
fn is_conflict(couple: Couple, by_row: Keys, codes: [Code]) -> Bool {
  codes[couple.0] != codes[couple.1] and by_row.get(couple.0) == by_row.get(couple.1)
}

// Returns couples that have no row in common, and for each column, how many are seen to conflict.
fn Sieve.count_conflicts(self, by_place: Keys, suspects: [Suspect]) -> (List<Couple>, List<u16>) {
  var couples = List<Couple>(), counts = List.filled(@keys.size, u16(0))
  var waiting = List<Size?>.filled(256, none)
  for start in 0..@sample.size by round_size {
    couples_before = couples.size
    for place in start..min(start + round_size, @sample.size) {
      own = by_place.get(place)
      edit slot = waiting[tag(own)]
      if slot is some(other) and by_place.get(other) == own {
        couples.push((@sample[other], @sample[place]))
        count_differences(edit counts, @cells[other], @cells[place])
        slot = none
      } else {
        slot = place
      }
    }

    is_settled = suspects.all(suspect => {
      counts[suspect.column] > suspect.limit or @rarities[suspect.column] is not none
    })

    if is_settled or couples.size - couples_before < least_couples { break }
  }

  (couples, counts)
}

// The sample has too few couples for a count to wrap, and a guard would stop the vectorizing.
simd fn count_differences(edit counts: [u16], a: [u8], b: [u8]) {
  require a.size == counts.size and b.size == counts.size

  for at in 0..counts.size { counts[at] = counts[at] +% u16(a[at] != b[at]) }
}

// Couples each rare row with a common one from the sample, and returns the couple that's one more
// than the limit. `tags` has the tag of each place's key, and is quick to search.
fn Sieve.find_excess(
  self,
  rare: Rarities,
  limit: Size,
  by_row: Keys,
  by_place: Keys,
  tags: [u8],
) -> Couple? {
  var first_unused = 0, count = 0, misses = 0
  for row in rare.rows {
    own = by_row.get(row)
    found = find_tagged(tags, first_unused, tag(own), place => {
      rare.is_common[place] and by_place.get(place) == own
    })

    if found is some(place) {
      (first_unused, count) = (place + 1, count + 1)
      if count > limit { return (row, @sample[place]) }
    } else {
      misses += 1
      if misses > count + 2 { break }
    }
  }

  none
}

// Returns the first place that has this tag and suits, within a round of `start`.
fn find_tagged(tags: [u8], start: Size, wanted: u8, suits: fn(Size) -> Bool) -> Size? {
  end = min(start + round_size, tags.size)
  var place = start
  loop {
    place += try tags[place..end].find(wanted)
    if suits(place) { return place }
    place += 1
  }
}
