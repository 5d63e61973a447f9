// Lemmas about the order of the rows in a group.
part of groups

spec fn follows_another(rows: [Row], row: Row) -> Bool {
  rows.has(row) and any earlier in rows { earlier < row }
}

proof fn only_the_first_leads(rows: [Row], row: Row) {
  require is_in_order(rows) and rows.size > 0
  claim rows[1..].has(row) == follows_another(rows, row)
}

proof fn repeats_follow_another(key_groups: Groups, source: Table, key: [Size], row: Row) {
  require key_groups.are_for(source, key)
  claim (any index in 0..key_groups.size() { follows_another(key_groups.members(index), row) })
    == any earlier: Row { earlier < row and same_key(source, key, earlier, row) }

  prove every index in 0..key_groups.size() {
    every earlier in key_groups.members(index) {
      if key_groups.members(index).has(row) { key_groups.joins(earlier, row) }
    }
  }
}

proof fn with_code_keeps_order(rows: [Row], codes: [Code], code: Int) {
  require is_in_order(rows)
  claim is_in_order(with_code(rows, codes, code))
}
