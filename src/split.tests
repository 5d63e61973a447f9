import ./cells { Dialect }
import ./dependencies { Search }
import ./planner { Lookup }
import ./report
import ./test_helpers/model
import ./test_helpers/pipeline { Outcome }
import ./test_helpers/samples { Sample, SampleCell }
import ./test_helpers/sparse
import ./test_helpers/wide { Export }

fn Pieces.text_of(self, file: Str) -> Text { @files[file].utf8_lossy() }

test "a key that has moved is referenced by the table that it's in now" {
  rows = "1,80331,Oberbayern\n2,80331,Oberbayern\n3,,Unterfranken\n4,,Unterfranken\n"
  pieces = pipeline.run("id,zip,region\n" + rows.repeat(4)).pieces
  expect pieces.text_of("main.csv") == "id\n" + "1\n2\n3\n4\n".repeat(4)
  expect pieces.text_of("by_id.csv") == "id,zip\n1,80331\n2,80331\n3,\n4,\n"
  expect pieces.text_of("by_zip.csv") == "zip,region\n80331,Oberbayern\n,Unterfranken\n"
  expect pieces.described.lookups.map(lookup => (lookup.rows, lookup.key)) == [
    (4, [KeyColumn { column: "id", referenced_by: "main.csv", has_missing: false }]),
    (2, [KeyColumn { column: "zip", referenced_by: "by_id.csv", has_missing: true }]),
  ]
}

test "a plan that uses a dependency with one exception gives no pieces" {
  input = "a,b\n1,\n1,\n1,\"\"\n"
  plan = Plan { lookups: [Lookup { key: [0], moved: [1] }], saving: 0, is_best: true }
  pieces = cut(input, tables.read_document(input, Dialect {}), plan)
  expect not join.rebuilds(pieces.files, input)
}

test "a last row that's left with only a missing value survives" {
  input = "a,b\r" + ",Regensburg\r1,Ingolstadt\r".repeat(3) + ",Regensburg"
  pieces = pipeline.run(input).pieces
  expect pieces.text_of("main.csv") == "a\n\n1\n\n1\n\n1\n\n"
  expect join.rebuild(pieces.files) == input.bytes
}

test "bytes that aren't UTF-8 come back as they were" {
  input = concat(["k,Stra", [0xdf], "e\n1,M", [0xfc], "nchen\n1,M", [0xfc], "nchen\n"])
  pieces = pipeline.run(input).pieces
  expect pieces.described.lookups[0].columns == ["Straße"]
  expect join.rebuild(pieces.files) == input
}

test "any sample comes back exactly" (sample: Sample, has_header: Bool, is_from_windows: Bool) {
  var input = sample.text()
  if is_from_windows {
    input = "\u{feff}" + input.replace("\n", "\r\n").trim_suffix("\r\n")
  }

  expect join.rebuild(pipeline.run(input, Dialect { has_header }).pieces.files) == input.bytes
}

// The size of a file with these columns and rows. Every heading is two bytes long.
fn model_size(rows: [List<SampleCell>], columns: [Size]) -> Int {
  columns.sum(column => 3 + rows.sum(row => row[column].spelling.size + 1))
}

// The least that the tables can add up to. It takes columns out of the main table one at a time, by
// any key that's still there, in every order. `paid` has the keys that already have a table.
fn model_smallest(
  rows: [List<SampleCell>],
  kept: [Size],
  paid: List<List<Size>>,
  width: Size,
) -> Int {
  var smallest = model_size(rows, kept)
  for key in samples.all_keys(width) {
    if not key.all(column => kept.has(column)) { continue }
    distinct = samples.distinct_rows(rows, key)
    for column in kept {
      if key.has(column) or not samples.determines(rows, key, column) { continue }
      added = model_size(distinct, [column])
        + if paid.has(key) { 0 } else { model_size(distinct, key) }
      rest = model_smallest(rows, kept.filter(other => other != column), paid + [key], width)
      smallest = min(smallest, added + rest)
    }
  }

  smallest
}

test "the tables are as small as any splits can make them" (sample: Sample) {
  set_time_limit(120s)
  rows = sample.rows()
  input = sample.text()
  Outcome { plan, pieces, .. } = pipeline.run(input)
  size = pieces.described.table_files().sum(file => pieces.files[file].size)
  expect plan.is_best and size == input.size - plan.saving
  expect size == model_smallest(rows, List.filled_by(sample.width, i => Size(i)), [], sample.width)
  for lookup in plan.lookups {
    expect lookup.moved.all(column => samples.determines(rows, lookup.key, column))
  }
}

fn as_bits(columns: [Size]) -> Int { columns.sum(column => 1 << column) }

// The most that splits can save in a wide file. It works that out for every set of columns, smaller
// sets first, by trying every table that could be the last to be joined.
fn model_best_saving(export: Export) -> Int {
  all_rows = List.filled_by(export.rows.size, row => row)
  whole = export.columns().map(column => export.part([column], all_rows).size)
  candidates = model.study(export).filter(facts => not facts.key.is_empty()).map(facts => {
    first_rows = facts.groups.map(group => group[0])
    stored = export.columns().map(column => export.part([column], first_rows).size)
    cost = facts.key.sum(column => stored[column])
    (as_bits(facts.key), as_bits(facts.determined), cost, stored)
  })

  var best = List.filled(1 << export.width(), 0)
  for present in 0..best.size {
    for (key, determined, cost, stored) in candidates {
      if present & key != key { continue }
      movable = present & determined
      var moved = movable
      while moved > 0 {
        var saving = best[present - moved] - cost
        for column in 0..export.width() {
          if (moved >> column) & 1 == 1 { saving += whole[column] - stored[column] }
        }

        best[present] = max(best[present], saving)
        moved = (moved - 1) & movable
      }
    }
  }

  best[best.size - 1]
}

// Checks a wide file's plan against the model's saving, and returns whether the search finished.
fn check_plan(export: Export) -> Bool {
  input = export.text()
  Outcome { plan, pieces, .. } = pipeline.run(input)
  best = model_best_saving(export)
  expect plan.saving == best or (plan.saving < best and not plan.is_best)
  expect pieces.described.table_files().sum(file => pieces.files[file].size)
    == input.size - plan.saving
  plan.is_best
}

test "no splits save more in a wide file either, unless the search was cut short" (seed: u64) {
  set_time_limit(120s)
  _ = check_plan(wide.generate(seed, 9))
}

test "the search finishes on ordinary files of up to nine columns" {
  set_time_limit(120s)
  for seed in 0..300 { expect check_plan(wide.generate(u64(seed), 9)) }
}

// Nearly all of its columns determine each other, and ruling out every plan takes too many steps.
test "nine columns with only three different rows can reach the limit" {
  set_time_limit(120s)
  expect not check_plan(wide.generate(16384, 9))
}

test "whatever the options, a report that gives no warning has the best saving" (
  seed: u64,
  tries_pairs: Bool,
  max_exceptions: u8?,
) {
  set_time_limit(120s)
  export = wide.generate(seed, 7)
  input = export.text()
  search = Search { tries_pairs, max_exceptions: max_exceptions.map(count => Size(count)) }
  Outcome { document, findings, plan, .. } = pipeline.run(input, search: search)
  verdict = report.describe(document, findings, plan).lines()[2]
  if verdict.starts_with("The best splits") or verdict.starts_with("No split") {
    expect plan.saving == model_best_saving(export)
  }
}

test "what's listed as spoiled never changes the tables or their description" {
  set_time_limit(120s)
  var with_both = 0
  for seed in 0..150 {
    input = sparse.generate(u64(seed)).text()
    unlisted = pipeline.run(input, search: Search { max_exceptions: 0 })
    listed = pipeline.run(input, search: Search { max_exceptions: 100 })
    expect unlisted.findings.all().all(finding => finding.spoiled.is_empty())
    expect unlisted.pieces.files == listed.pieces.files
    if listed.pieces.files.size > 2
        and listed.findings.singles.any(single => not single.spoiled.is_empty()) {
      with_both += 1
    }
  }

  expect with_both >= 30
}
