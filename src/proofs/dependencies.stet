// What's true as the search goes on, and why its shortcuts are safe.
part of dependencies

// Whether an audit of this key starts with the column as a suspect.
spec fn Findings.is_open(self, source: Table, key: [Size], column: Size) -> Bool {
  column < source.columns.size and not key.has(column) and not @part_fixes(key, column)
}

// Whether the column is still a suspect, with no exception so far.
spec fn Audit.is_clear(self, column: Size) -> Bool { has_clear(@suspects, column) }

spec fn has_clear(suspects: [Suspect], column: Size) -> Bool {
  any suspect in suspects { suspect.column == column and suspect.tally.exceptions == 0 }
}

spec fn Witness.is_sound(self, source: Table) -> Bool {
  every column, is_covered in @is_covered {
    if is_covered { vouches(@codes.by_row(), source, column) }
  }
}

spec fn Witness.covers_table(self, source: Table) -> Bool {
  every column in 0..source.columns.size { @is_covered.get(column) == true }
}

spec fn Witness.covers_each(self, suspects: [Suspect]) -> Bool {
  every suspect in suspects { @is_covered.get(suspect.column) == true }
}

spec fn Precedents.is_sound(self, source: Table) -> Bool {
  if @latest is some(witness) { witness.is_sound(source) }
}

// Each witness is sound, and those that stand in for all of the suspects cover them.
spec fn Panel.suits(self, source: Table, suspects: [Suspect]) -> Bool {
  @for_suspects.is_sound(source)
    and @for_suspects.covers_each(suspects)
    and (if @for_pair is some(witness) {
      witness.is_sound(source) and witness.covers_each(suspects)
    })
    and (if @precedent is some(witness) { witness.is_sound(source) })
    and every witness in @singles { witness.is_sound(source) }
}

spec fn are_among(suspects: [Suspect], earlier: [Suspect]) -> Bool {
  every suspect in suspects {
    any other in earlier { other.column == suspect.column }
  }
}

spec fn are_alike(rows: [Row], source: Table, column: Size) -> Bool {
  every a in rows {
    every b in rows { spelled_alike(source, column, a, b) }
  }
}

// Each of the first `count` groups agrees in the column.
spec fn agree_in(batch: Groups, count: Int, source: Table, column: Size) -> Bool {
  every index in 0..count { are_alike(batch.members(index), source, column) }
}

proof fn agreement_is_dependency(key_groups: Groups, source: Table, key: [Size], column: Size) {
  require key_groups.are_for(source, key)
  claim agree_in(key_groups, key_groups.size(), source, column) == determines(source, key, column)
}

// The dependency has no exception among these rows.
spec fn holds_among(rows: [Row], source: Table, key: [Size], column: Size) -> Bool {
  every a in rows {
    every b in rows {
      if same_key(source, key, a, b) { spelled_alike(source, column, a, b) }
    }
  }
}

spec fn holds_in(coarse: Groups, count: Int, source: Table, key: [Size], column: Size) -> Bool {
  every index in 0..count { holds_among(coarse.members(index), source, key, column) }
}

// Splitting these groups by the column `last` gives the key's.
spec fn splits_into(coarse: Groups, source: Table, last: Size, key: [Size]) -> Bool {
  source.columns.get(last) is some(column) and every a: Row {
    every b: Row {
      (if coarse.joins(a, b) {
        a < source.row_count()
          and same_key(source, key, a, b) == (column.value_code(a) == column.value_code(b))
      }) and if a != b and same_key(source, key, a, b) { coarse.joins(a, b) }
    }
  }
}

// A dependency holds in one coarse group just if the groups that it's split into all agree.
proof fn batch_stands_for_group(
  coarse: Groups,
  index: Int,
  batch: Groups,
  source: Table,
  last: Size,
  key: [Size],
  column: Size,
) {
  require splits_into(coarse, source, last, key) and 0 <= index < coarse.size()

  spec rows = coarse.members(index)

  require every a: Row {
    every b: Row {
      spec is_pair = rows.has(a)
        and rows.has(b)
        and source.columns[last].value_code(a) == source.columns[last].value_code(b)
      (if batch.joins(a, b) { is_pair }) and if is_pair and a != b { batch.joins(a, b) }
    }
  }

  claim agree_in(batch, batch.size(), source, column) == holds_among(rows, source, key, column)

  prove every a in rows {
    every b in rows { coarse.joins(a, b) }
  }

  prove every at in 0..batch.size() {
    every a in batch.members(at) {
      every b in batch.members(at) { batch.joins(a, b) }
    }
  }
}

// Of any two columns, one leads the other, and examines their pair.
spec fn Findings.leads(self, lead: Size, other: Size) -> Bool {
  @singles.get(lead) is some(first)
    and @singles.get(other) is some(second)
    and (first.repeats < second.repeats or (first.repeats == second.repeats and lead < other))
}

spec fn Inquiry.has_pairs_of(self, findings: Findings, lead: Size, found: [Finding]) -> Bool {
  (every pair in found { is_pair(@source, pair.key) and pair.is_exact(@source) })
    and every other in 0..@source.columns.size {
      if findings.leads(lead, other) { covers(found, @source, min(lead, other), max(lead, other)) }
    }
}

// These are exact, and have the pairs of each lead in this share, up to `end`.
spec fn Inquiry.has_share(
  self,
  findings: Findings,
  share: Size,
  end: Size,
  found: [Finding],
) -> Bool {
  (every pair in found { is_pair(@source, pair.key) and pair.is_exact(@source) })
    and every lead in 0..end {
      if lead % share_count == share { @has_pairs_of(findings, lead, found) }
    }
}

proof fn pair_adds_nothing(source: Table, lead: Size, other: Size) {
  require source.is_numbered(), determines(source, [lead], other) or determines(source, [], other)
  claim every column: Size {
    not is_minimal(source, [min(lead, other), max(lead, other)], column)
  }

  prove every a: Row {
    every b: Row {
      if same_key(source, [lead], a, b) {
        same_key(source, [min(lead, other), max(lead, other)], a, b)
      }
    }
  }
}
