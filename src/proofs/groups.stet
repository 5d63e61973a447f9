// Why the rows after the first in each group are those that repeat a key.
part of groups

spec fn follows_another(rows: [Row], row: Row) -> Bool {
  rows.has(row) and any earlier in rows { earlier < row }
}

proof fn repeats_follow_another(key_groups: Groups, source: Table, key: [Size], row: Row) {
  require key_groups.are_for(source, key)
  claim (any index in 0..key_groups.size() { follows_another(key_groups.members(index), row) })
    == any earlier: Row { earlier < row and same_key(source, key, earlier, row) }

  prove every index in 0..key_groups.size() {
    every earlier in key_groups.members(index) {
      if key_groups.members(index).has(row) { key_groups.joins(earlier, row) }
    }
  }
}
