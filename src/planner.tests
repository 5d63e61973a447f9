import ./offers { Move }

fn offer(key: Key, cost: Int, gains: [(Size, Int)]) -> Offer {
  Offer { key, cost, moves: gains.map(((column, gain)) => Move { column, gain }) }
}

test "a chain of dependencies becomes a chain of tables, in the order of the join" {
  found = plan(3, [offer([1], 5, [(0, 90)]), offer([2], 20, [(0, 80), (1, 40)])])
  expect found.lookups == [Lookup { key: [2], moved: [1] }, Lookup { key: [1], moved: [0] }]
  expect found.saving == 105
}

test "of two columns that determine each other, the cheaper one stays" {
  found = plan(2, [offer([0], 30, [(1, 40)]), offer([1], 5, [(0, 200)])])
  expect found.lookups == [Lookup { key: [1], moved: [0] }]
}

test "the greatest single saving gives way to two that add up to more" {
  found = plan(3, [offer([0], 1, [(2, 60)]), offer([1], 1, [(0, 60)]), offer([2], 1, [(0, 70)])])
  expect found.lookups == [Lookup { key: [1], moved: [0] }, Lookup { key: [0], moved: [2] }]
  expect found.saving == 118
}
