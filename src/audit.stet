// Checks one key against all of the other columns at once, a group of its rows at a time. Each
// column starts as a suspect, and is dropped when it has too many exceptions.
part of dependencies

// The check of one key, as far as it has got.
type Audit { key: Key, repeats: Size = 0, suspects: List<Suspect> }

// A column that's listed as spoiled under a part is allowed no exception, unless `may_relist` it.
fn Audit.new(
  source: Table,
  search: Search,
  key: Key,
  parts: [read Finding],
  may_relist: fn(Size) -> Bool,
) -> Audit {
  claim result.key == key
    and every suspect in result.suspects { suspect.column < source.columns.size }
  claim every column: Size {
    result.is_clear(column)
      == (column < source.columns.size
        and not key.has(column)
        and not any part in parts { part.fixed.has(column) })
  }

  usual_limit = spoilers.exception_limit(search.max_exceptions, source.row_count(), key.size)
  var limits = List<Size?>.filled(source.columns.size, usual_limit)
  for part in parts {
    for column in part.spoiled {
      if not may_relist(column) { limits[column] = 0 }
    }
  }

  for at, part in parts {
    invariant every column, limit in limits {
      (limit is none) == any done in parts[..at] { done.fixed.has(column) }
    }

    close(edit limits, part.fixed)
  }

  close(edit limits, key)
  var suspects = List<Suspect>()
  for column, open in limits {
    if open is some(limit) { suspects.push(Suspect { column, limit }) }
  }

  Audit { key, suspects }
}

// Rules these columns out.
fn close(edit limits: List<Size?>, columns: [Size]) {
  claim limits.size == old limits.size
  claim every column, limit in limits {
    limit == if columns.has(column) { none } else { (old limits)[column] }
  }

  for column in columns { limits[column] = none }
}

// Takes some more of the key's groups into account.
fn Audit.check(edit self, source: Table, batch: Groups, edit panel: Panel, edit sorter: Sorter) {
  proved require panel.suits(source, @suspects)
  proved require every a: Row {
    if batch.joins(a, a) { a < source.row_count() }
  }

  claim @key == old @key and panel.suits(source, @suspects)
  claim every column: Size {
    @is_clear(column)
      == ((old self).is_clear(column) and agree_in(batch, batch.size(), source, column))
  }

  @repeats += batch.repeats()
  for index in 0..batch.count() {
    // A suspect stays clear for just as long as every group agrees in it.
    invariant every column: Size {
      @is_clear(column) == ((old self).is_clear(column) and agree_in(batch, index, source, column))
    }

    rows = batch.get(index)
    prove every row in rows { batch.joins(row, row) }
    if panel.for_suspects.vouches_for(rows) { continue }
    witness = panel.start_reading(rows)
    @read_group(source, rows, witness, edit sorter)
  }
}

// Counts each suspect's exceptions among rows that have one key. A `witness` has vouched for these
// rows, so the columns that it covers aren't read.
fn Audit.read_group(
  edit self,
  source: Table,
  rows: [Row],
  witness: read Witness?,
  edit sorter: Sorter,
) {
  proved require if witness is some(vouching) {
    every column: Size {
      if vouching.covers(column) { are_alike(rows, source, column) }
    }
  }

  claim @key == old @key and are_among(@suspects, old @suspects)
  claim every column: Size {
    @is_clear(column) == ((old self).is_clear(column) and are_alike(rows, source, column))
  }

  var has_ruled_out = false
  spec before = @suspects
  for at, edit suspect in @suspects {
    invariant every i, now in @suspects {
      now.column == before[i].column
        and (now.tally.exceptions == 0)
          == (before[i].tally.exceptions == 0 and (i >= at or are_alike(rows, source, now.column)))
    }

    if witness is some(vouching) and vouching.covers(suspect.column) { continue }
    codes = source.columns[suspect.column].codes
    if agree(rows, codes) { continue }
    edit tally = suspect.tally
    tally.exceptions += sorter.count_exceptions(rows, codes, suspect.limit - tally.exceptions)
    tally.contested += rows.size
    if tally.exceptions > suspect.limit { has_ruled_out = true }
  }

  if has_ruled_out {
    @suspects.retain(suspect => suspect.tally.exceptions <= suspect.limit)
  }
}

// Drops the suspects in which the sieve finds too many exceptions.
fn Audit.sift(edit self, source: Table, sieve: Sieve) {
  proved require 1 <= @key.size <= 2
  claim @key == old @key and every suspect in @suspects { (old @suspects).has(suspect) }
  claim every column: Size {
    if (old self).is_clear(column) and determines(source, @key, column) { @is_clear(column) }
  }

  ruled_out = sieve.rule_out(source, @key, @suspects)
  @suspects.retain(suspect => not ruled_out[suspect.column])
}

fn Audit.is_convinced(self, source: Table, suspect: Suspect) -> Bool {
  suspect.tally.is_convincing(@key.size, @repeats, source.row_count())
}

// `is_listed` is asked about each suspect that has exceptions.
fn Audit.finish(self, is_listed: fn(Suspect) -> Bool) -> Finding {
  claim result.key == @key
  claim every column: Size { result.fixed.has(column) == @is_clear(column) }

  var finding = Finding { key: @key, repeats: @repeats, fixed: [], spoiled: [] }
  for suspect in @suspects {
    if suspect.tally.exceptions == 0 {
      finding.fixed.push(suspect.column)
    } else if is_listed(suspect) {
      finding.spoiled.push(suspect.column)
    }
  }

  finding
}
