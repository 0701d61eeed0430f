// Gives each weight and who carries it, in the order that they were placed.
fn placed(weights: [Int], rooms: [Size]) -> List<(Int, Int?)> {
  pieces = weights.map(grams => Piece { id: "", grams })
  place(pieces, rooms).map(placement => (placement.piece.grams, placement.carrier))
}

test "the heaviest piece goes first, and the most room is worked out again for each" {
  expect placed([1, 4, 2], [3, 6]) == [(4, some(1)), (2, some(0)), (1, some(1))]
}

test "a piece that fits nobody is unplaced, and lighter ones are still placed" {
  expect placed([2, 9], [3, 1]) == [(9, none), (2, some(0))]
}

test "a piece may fill someone's room to the gram" {
  expect placed([3000, 1], [3000]) == [(3000, some(0)), (1, none)]
}

test "with nobody to carry, everything is unplaced" {
  expect placed([5], []) == [(5, none)]
  expect placed([], [5]).is_empty()
}

test "ties go to the piece and the hiker that are listed first" {
  twins = [Piece { id: "first", grams: 2 }, Piece { id: "second", grams: 2 }]
  expect place(twins, [3, 3])
    == [Placement { piece: twins[0], carrier: 0 }, Placement { piece: twins[1], carrier: 1 }]
}
