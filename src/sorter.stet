// Splits groups by a counting sort.
part of groups

// Scratch space for sorting rows by their codes. `slots` has one number for each code, and they're
// all 0 between calls, so a call takes time for its own rows and not for the whole column.
pub type Sorter { slots: List<u32>, seen: List<Code> = [] }
  claim is_clean(@slots, @seen)

spec fn is_clean(slots: [u32], seen: [Code]) -> Bool {
  seen.size == 0 and every code: Code { (slots.get(code) else 0) == 0 }
}

pub fn Sorter.new(source: Table) -> Sorter {
  code_count = source.columns.map(column => column.spellings.size).max() else 0
  Sorter { slots: List.filled(code_count, u32(0)) }
}

// Among this many rows, the order of the groups makes little difference.
const few_rows = 100

// Splits every group by another column.
pub fn Sorter.refine(edit self, groups: Groups, codes: [Code]) -> Groups {
  claim if groups.are_in_order() { result.are_in_order() }
  claim every a: Row {
    every b: Row {
      (if result.joins(a, b) { groups.joins(a, b) and codes.get(a) == codes.get(b) })
        and if a != b and groups.joins(a, b) and codes.get(a) == codes.get(b) { result.joins(a, b) }
    }
  }

  var refined = Groups {}
  for index in 0..groups.count() {
    invariant every a: Row {
      every b: Row {
        if refined.joins(a, b) { groups.joins(a, b) and codes.get(a) == codes.get(b) }
      }
    }

    invariant every done in 0..index {
      every a in groups.members(done) {
        every b in groups.members(done) {
          if a != b and codes.get(a) == codes.get(b) { refined.joins(a, b) }
        }
      }
    }

    @split(groups.get(index), codes, edit refined)
  }

  refined
}

// Adds a group to `into` for each code that several of these rows have.
pub fn Sorter.split(edit self, rows: [Row], codes: [Code], edit into: Groups) {
  claim if is_in_order(rows) and (old into).are_in_order() { into.are_in_order() }
  claim every a: Row {
    every b: Row {
      spec is_pair = rows.has(a) and rows.has(b) and codes.get(a) == codes.get(b)
      (if into.joins(a, b) { (old into).joins(a, b) or is_pair })
        and if (old into).joins(a, b) or (is_pair and a != b) { into.joins(a, b) }
    }
  }

  count_codes(rows, codes, edit @slots, edit @seen)
  if rows.size > few_rows {
    put_largest_last(proof_only(rows), proof_only(codes), @slots, edit @seen)
  }

  added =
    lay_out(proof_only(rows), proof_only(codes), edit @slots, @seen, edit into.ends, into.rows.size)
  end = into.ends.last() else 0
  if end > into.rows.size {
    into.rows.grow_to(end, 0)
    fill(rows, codes, edit @slots, edit into.rows, proof_only(into.ends), added)
  }

  reset(edit @slots, edit @seen)

  // This is what the three passes achieve together, and the claims follow from it.
  prove adds_groups(old into, into, rows, codes, added)
  prove every code in added {
    if is_in_order(rows) { is_in_order(with_code(rows, codes, code)) }
  }

  prove every a: Row {
    every b: Row {
      spec is_pair = rows.has(a) and rows.has(b) and codes.get(a) == codes.get(b)
      (if into.joins(a, b) { (old into).joins(a, b) or is_pair })
        and if (old into).joins(a, b) or (is_pair and a != b) { into.joins(a, b) }
    }
  } by {
    joins_after_split(old into, into, rows, codes, added, a, b)
  }
}

inline fn count_codes(rows: [Row], codes: [Code], edit slots: List<u32>, edit seen: List<Code>) {
  proved require is_clean(slots, seen)
  claim are_counted(rows, codes, slots, seen) and slots.size == old slots.size

  for at, row in rows {
    invariant are_counted(rows[..at], codes, slots, seen) and slots.size == old slots.size

    code = codes[row]
    if slots[code] == 0 { seen.push(code) }
    slots[code] += 1
  }
}

// The largest group costs the most to check, and is often the one that tells the least: rows that
// are blank in one column tend to be blank in others. Most keys are ruled out before they reach it.
inline fn put_largest_last(
  rows: ProofOnly<List<Row>>,
  codes: ProofOnly<List<Code>>,
  slots: [u32],
  edit seen: List<Code>,
) {
  proved require are_counted(rows, codes, slots, seen)
  claim are_counted(rows, codes, slots, seen)

  if seen.find_max_by(code => slots[code]) is some(at) { seen.swap(at, seen.size - 1) }
}

// Each count becomes the end of its group, or 0 if there's no group.
inline fn lay_out(
  rows: ProofOnly<List<Row>>,
  codes: ProofOnly<List<Code>>,
  edit slots: List<u32>,
  seen: [Code],
  edit ends: List<Size>,
  start: Size,
) -> ProofOnly<List<Code>> {
  proved require are_counted(rows, codes, slots, seen)
  proved require is_rising(ends) and start == start_of(ends, ends.size)
  claim slots.size == old slots.size
    and ends.size == old ends.size + result.size
    and (old ends).is_prefix_of(ends)
  claim is_laid_out(rows, codes, slots, ends, result) and lists_repeated_codes(result, rows, codes)
  claim every code: Code {
    if (slots.get(code) else 0) != 0 { result.has(code) }
  }

  claim every code in result { seen.has(code) }

  var end = start
  spec var added = List<Code>()
  for at, code in seen {
    invariant end == start_of(ends, ends.size) and is_laid_out(rows, codes, slots, ends, added)

    invariant every other: Code {
      added.has(other) == (seen[..at].has(other) and with_code(rows, codes, other).size >= 2)
    }

    invariant every other: Code {
      if not added.has(other) {
        (slots.get(other) else 0)
          == if seen[..at].has(other) { 0 } else { with_code(rows, codes, other).size }
      }
    }

    if slots[code] == 1 {
      slots[code] = 0
    } else {
      end += slots[code]
      slots[code] = u32(end)
      ends.push(end)
      spec added = added + [code]
    }
  }

  proof_only(added)
}

// Fills the groups backward, from the ends that are in `slots`.
inline fn fill(
  rows: [Row],
  codes: [Code],
  edit slots: List<u32>,
  edit out: List<Row>,
  ends: ProofOnly<List<Size>>,
  added: ProofOnly<List<Code>>,
) {
  proved require is_laid_out(rows, codes, slots, ends, added)
    and out.size == start_of(ends, ends.size)
  proved require every j in 0..added.size {
    every i in 0..j { added[i] != added[j] }
  }

  proved require every code: Code {
    if (slots.get(code) else 0) != 0 { added.has(code) }
  }

  spec first = ends.size - added.size
  claim out.size == old out.size and slots.size == old slots.size
  claim every place in 0..start_of(ends, first) { out[place] == (old out)[place] }
  claim every index, code in added {
    out[start_of(ends, first + index)..ends[first + index]] == with_code(rows, codes, code)
  }

  claim every code: Code {
    if (slots.get(code) else 0) != 0 { added.has(code) }
  }

  for at, row in reverse rows {
    invariant out.size == old out.size and slots.size == old slots.size
    invariant every code: Code {
      if (slots.get(code) else 0) != 0 { added.has(code) }
    }

    invariant every place in 0..start_of(ends, first) { out[place] == (old out)[place] }
    invariant every index, code in added {
      slots[code] == start_of(ends, first + index) + with_code(rows[..at], codes, code).size
        and slots[code] <= ends[first + index]
    }

    invariant every index, code in added {
      out[slots[code]..ends[first + index]] == with_code(rows[at..], codes, code)
    }

    edit slot = slots[codes[row]]
    if slot == 0 { continue }
    slot -= 1
    out[slot] = row
  }
}

// Counts the rows that don't have the commonest code. It stops once the count is over `limit`.
pub fn Sorter.count_exceptions(edit self, rows: [Row], codes: [Code], limit: Size) -> Size {
  claim if any a in rows {
    any b in rows { codes.get(a) != codes.get(b) }
  } {
    result > 0
  }

  var commonest: u32 = 0, exceptions = 0
  for at, row in rows {
    invariant exceptions >= 0
      and if exceptions == 0 {
        commonest == at
          and (every earlier in rows[..at] { codes.get(earlier) == codes.get(rows[0]) })
          and every other: Code {
            (@slots.get(other) else 0)
              == if at > 0 and codes.get(rows[0]) == other { at } else { 0 }
          }
      }

    code = codes[row]
    if @slots[code] == 0 { @seen.push(code) }
    @slots[code] += 1
    if @slots[code] > commonest { commonest += 1 } else { exceptions += 1 }
    if exceptions > limit { break }
  }

  reset(edit @slots, edit @seen)
  exceptions
}

fn reset(edit slots: List<u32>, edit seen: List<Code>) {
  proved require every code: Code {
    if (slots.get(code) else 0) != 0 { seen.has(code) }
  }

  claim is_clean(slots, seen)

  for code in seen { slots[code] = 0 }

  seen.clear()
}
