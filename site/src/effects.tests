test "a ruling is counted under its new verdict, whatever the old one was" {
  chain = Board.of(4, [(1, 0), (2, 1)])
  ring = Board.of(4, [(1, 0), (2, 1), (1, 2)])
  struck = Board.of(4, [(1, 0), (2, 1), (3, 2)])
  expect effect_between(chain, struck) == Effect { toppled: 2, revived: 1, cast_into_doubt: 0 }
  expect effect_between(chain, ring) == Effect { toppled: 0, revived: 0, cast_into_doubt: 3 }
  expect effect_between(ring, chain) == Effect { toppled: 1, revived: 2, cast_into_doubt: 0 }
  expect effect_between(ring, ring) == Effect { toppled: 0, revived: 0, cast_into_doubt: 0 }
}
