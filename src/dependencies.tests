import random
import tasks
import ./cells { Dialect }
import ./test_helpers/model
import ./test_helpers/samples { Sample, SampleCell }
import ./test_helpers/sparse
import ./test_helpers/wide { Export }

fn discover_in(text: Str, search: Search = Search {}) -> Findings {
  discover(tables.read_table(text, Dialect {}), search)
}

fn Findings.fixed_by(self, key: [Size]) -> List<Size> {
  (@singles + @pairs).filter(finding => finding.key == key).flat_map(finding => finding.fixed)
}

test "a pair is found only for what neither of its columns determines" {
  text = "shop,item,price,town,currency\n1,a,5,M,E\n1,b,6,M,E\n2,a,6,N,E\n2,b,6,N,E\n1,a,5,M,E\n"
  findings = discover_in(text)
  expect findings.constants.fixed == [4]
  expect findings.fixed_by([0]) == [3]
  expect findings.fixed_by([0, 1]) == [2]
  expect discover_in(text, Search { tries_pairs: false }).pairs.is_empty()
}

test "one exception rules a dependency out, even if it's an empty value for a missing one" {
  expect discover_in("a,b\n1,\n2,x\n1,\n").fixed_by([0]) == [1]
  expect discover_in("a,b\n1,\n2,x\n1,\"\"\n").fixed_by([0]).is_empty()
  expect discover_in("a,b\n1,\n2,x\n\"1\",y\n").fixed_by([0]).is_empty()
}

// The keys that a key contains.
fn model_parts(key: [Size]) -> List<List<Size>> {
  match key {
    [a, b] => [[], [a], [b]]
    [_] => [[]]
    else => []
  }
}

fn model_fixed(rows: [List<SampleCell>], width: Size, key: [Size]) -> List<Size> {
  List.filled_by(width, column => Size(column)).filter(column => {
    not key.has(column)
      and samples.determines(rows, key, column)
      and not model_parts(key).any(part => samples.determines(rows, part, column))
  })
}

test "finds exactly what comparing every two rows does" (sample: Sample) {
  rows = sample.rows()
  findings = discover_in(sample.text())
  expect findings.constants.fixed == model_fixed(rows, sample.width, [])
  for key in samples.all_keys(sample.width) {
    expect findings.fixed_by(key) == model_fixed(rows, sample.width, key)
  }

  for finding in findings.singles + findings.pairs {
    expect finding.repeats == rows.size - samples.distinct_rows(rows, finding.key).size
  }
}

fn model_support(rows: [List<SampleCell>], key: [Size], column: Size) -> Int {
  var support = 0
  for at, row in rows {
    group = rows.filter(other => samples.have_same_key(row, other, key))
    if row[column] == model_commonest(group, column)
        and rows[..at].any(
          other => samples.have_same_key(row, other, key) and other[column] == row[column]
        )
        and row[column] != model_commonest(rows, column) {
      support += 1
    }
  }

  support
}

fn model_commonest(rows: [List<SampleCell>], column: Size) -> SampleCell {
  cells = rows.map(row => row[column])
  cells.sorted_by(cell => -cells.count(other => other == cell))[0]
}

fn model_is_spoiled(
  rows: [List<SampleCell>],
  key: [Size],
  column: Size,
  max_exceptions: Size,
) -> Bool {
  exceptions = samples.fewest_exceptions(rows, key, column)
  agreeing = rows.size - samples.distinct_rows(rows, key).size - exceptions
  contested = rows.count(a => {
    rows.any(b => samples.have_same_key(a, b, key) and a[column] != b[column])
  })

  is_borne_out = (key.size < 2 or exceptions == 1 or contested - exceptions >= 2 * exceptions)
    and exceptions <= agreeing
    and (not key.is_empty() or exceptions <= max(1, rows.size / 100))
    and agreeing * 10 >= rows.size
    and not model_parts(key).any(part => model_is_spoiled(rows, part, column, max_exceptions))

  not key.has(column)
    and 1 <= exceptions <= max_exceptions
    and (is_borne_out or (key.size == 1 and model_support(rows, key, column) >= 5 * exceptions))
}

type FewExceptions = Int where 0 <= it <= 4

test "lists the spoiled dependencies that the model does" (sample: Sample, limit: FewExceptions) {
  rows = sample.rows()
  findings = discover_in(sample.text(), Search { max_exceptions: limit })
  all = findings.all()
  for key in samples.all_keys(sample.width) + [List<Size>()] {
    for column in 0..sample.width {
      expect all.any(finding => finding.key == key and finding.spoiled.has(column))
        == model_is_spoiled(rows, key, column, limit)
    }
  }
}

test "a column that a pair determines doesn't vouch for one that's unrelated to it" {
  text = "a,b,id,other\n1,1,p,x\n1,1,p,y\n1,2,q,x\n2,1,r,x\n2,2,s,x\n"
  expect discover_in(text).fixed_by([0, 1]) == [2]
}

// Takes every shortcut, however small the file is.
fn eager(max_exceptions: Size?) -> Search {
  Search { max_exceptions, reads_per_sort: 0, large_group: 0 }
}

fn check_findings(export: Export, limit: FewExceptions?) {
  max_exceptions = limit.map(few => Size(few))
  expected = model.study(export, max_exceptions)
    .map(facts => Finding {
      key: facts.key,
      repeats: export.rows.size - facts.groups.size,
      fixed: facts.fixed,
      spoiled: facts.spoiled,
    })
    .filter(finding => finding.key.size < 2 or finding.fixed.size + finding.spoiled.size > 0)
  expect discover_in(export.text(), Search { max_exceptions }).all() == expected
  expect discover_in(export.text(), eager(max_exceptions)).all() == expected
  expect discover_in(export.text(), Search { max_exceptions, tries_pairs: false }).all()
    == expected.filter(finding => finding.key.size < 2)
}

test "in a wide file, the shortcuts change nothing" (seed: u64, limit: FewExceptions?) {
  set_time_limit(120s)
  check_findings(wide.generate(seed, 16), limit)
}

// The model is too slow for files so wide that a share has several leads.
test "a precedent from another lead changes nothing" {
  set_time_limit(120s)
  export = wide.generate(each(0, 1, 3), 2 * share_count)
  expect export.width() > share_count
  text = export.text()
  expect discover_in(text, eager(2))
    == discover_in(text, Search { max_exceptions: 2, reads_per_sort: 1 << 20 })
}

test "with few rows to go by, it lists just what the model does" {
  set_time_limit(120s)
  limit: FewExceptions? = each(none, 2)
  for seed in 0..300 { check_findings(sparse.generate(u64(seed)), limit) }
}

test "the sparse files have just enough support, and just too little, with and without rare values" {
  set_time_limit(120s)
  var counts = Map<(Bool, Int), Int>()
  for seed in 0..300 {
    export = sparse.generate(u64(seed))
    known = model.study(export)
    for facts in known.filter(facts => facts.key.size == 1) {
      for column in export.columns() {
        wrong = facts.groups.sum(group => model.exceptions(export, group, column).size)
        if column == facts.key[0] or wrong == 0 or wrong > 2 { continue }
        spare = model.supporting_rows(export, facts.groups, column) - 5 * wrong
        counts.increment((known[0].spoiled.has(column), spare))
      }
    }
  }

  for is_almost_constant in [false, true] {
    for spare in [-1, 0] { expect (counts.get((is_almost_constant, spare)) else 0) >= 5 }
  }
}

test "the wide files have chains, duplicates, and pairs that hold or almost do" {
  set_time_limit(120s)
  var chains = 0, duplicates = 0, fixed_pairs = 0, spoiled_pairs = 0
  for seed in 0..40 {
    source = tables.read_table(wide.generate(u64(seed), 16).text(), Dialect {})
    findings = discover(source, Search {})
    links = findings.singles.map(single => if single.repeats > 0 { single.fixed } else { [] })
    if links.any(next => next.any(column => not links[column].is_empty())) { chains += 1 }
    if Set.of(groups.whole_row_codes(source)).size < source.row_count() { duplicates += 1 }
    if findings.pairs.any(pair => pair.repeats > 0 and pair.fixed.size > 1) { fixed_pairs += 1 }
    if findings.pairs.any(pair => not pair.spoiled.is_empty()) { spoiled_pairs += 1 }
  }

  expect [chains, duplicates, fixed_pairs, spoiled_pairs].all(files => files >= 10)
}

test "a rare spelling that ties within its key gives support only if it comes first" {
  (first, second) = each(("y", "n"), ("n", "y"))
  tied = "1,{first}\n1,{second}\n".repeat(2)
  findings = discover_in("k,v\n" + tied + "2,y\n".repeat(10) + "3,n\n".repeat(1200))
  expect findings.constants.spoiled == [1]
  expect findings.singles[0].spoiled.has(1) == (first == "y")
}

test "almost constant columns aren't read to their ends under every key" {
  set_time_limit(120s)

  // Each column is filled in the same 30 rows, and in about 10 of its own.
  var text = List.filled_by(400, column => wide.heading(column)).join(",") + "\n"
  var rng = random.new(1)
  for row in 0..10_000 {
    for column in 0..400 {
      if row % 333 == 300 or rng.below(1000) == 0 { text.push('y') }
      text.push(if column == 399 { '\n' } else { ',' })
    }
  }

  source = tables.read_table(text, Dialect {})

  // A test counts this in steps. The search takes under 5 seconds' worth, and without its shortcut
  // over 20.
  findings = tasks.isolated(limits: tasks.Limits { cpu: :total(10s) }, () => {
    discover(source, Search { tries_pairs: false })
  })

  expect findings.constants.spoiled.size == 400
}
