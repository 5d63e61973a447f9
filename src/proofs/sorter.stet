// What's true between the passes of `Sorter.split`, and what follows from that.
part of groups

spec fn with_code(rows: [Row], codes: [Code], code: Int) -> [Row] {
  rows.filter(row => codes.get(row) == code)
}

// `slots` has how many of these rows have each code, and `seen` has the codes that any do.
spec fn are_counted(rows: [Row], codes: [Code], slots: [u32], seen: [Code]) -> Bool {
  (every row in rows { row < codes.size })
    and (every code: Code {
      (slots.get(code) else 0) == with_code(rows, codes, code).size
    })
    and (every code: Code { seen.has(code) == ((slots.get(code) else 0) > 0) })
    and every j in 0..seen.size {
      every i in 0..j { seen[i] != seen[j] }
    }
}

// The last groups in `ends` have room for the rows with the codes in `added`, and each code's slot
// holds the end of its group, or 0 if it has none.
spec fn is_laid_out(rows: [Row], codes: [Code], slots: [u32], ends: [Size], added: [Code]) -> Bool {
  first = ends.size - added.size
  first >= 0 and is_rising(ends) and every at, code in added {
    slots.get(code) == ends[first + at]
      and ends[first + at] == start_of(ends, first + at) + with_code(rows, codes, code).size
  }
}

// Whether `after` is `before` with one more group for each of these codes, of the rows that have
// it.
spec fn adds_groups(
  before: Groups,
  after: Groups,
  rows: [Row],
  codes: [Code],
  added: [Code],
) -> Bool {
  after.size() == before.size() + added.size
    and (every index in 0..before.size() { after.members(index) == before.members(index) })
    and every index in before.size()..after.size() {
      after.members(index) == with_code(rows, codes, added[index - before.size()])
    }
}

spec fn lists_repeated_codes(added: [Code], rows: [Row], codes: [Code]) -> Bool {
  (every j in 0..added.size {
    every i in 0..j { added[i] != added[j] }
  }) and every code: Code { added.has(code) == (with_code(rows, codes, code).size >= 2) }
}

proof fn joins_after_split(
  before: Groups,
  after: Groups,
  rows: [Row],
  codes: [Code],
  added: [Code],
  a: Row,
  b: Row,
) {
  require adds_groups(before, after, rows, codes, added), lists_repeated_codes(added, rows, codes)
  require every row in rows { row < codes.size }
  claim if after.joins(a, b) {
    before.joins(a, b) or (rows.has(a) and rows.has(b) and codes.get(a) == codes.get(b))
  }

  claim if before.joins(a, b) { after.joins(a, b) }
  claim if a != b and rows.has(a) and rows.has(b) and codes.get(a) == codes.get(b) {
    after.joins(a, b)
  }

  if a != b and rows.has(a) and rows.has(b) and codes.get(a) == codes.get(b) {
    same = with_code(rows, codes, codes[a])
    prove same.has(a) and same.has(b)
  }
}
