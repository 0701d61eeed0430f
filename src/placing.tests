// Gives each weight and who carries it, in the order that they were placed.
fn placed(weights: [Int], rooms: [Size]) -> List<(Int, Int?)> {
  outline(weights.map(grams => Piece { id: "", grams }), rooms.map(room => Bearer { room }))
}

fn outline(pieces: [Piece], hikers: [Bearer]) -> List<(Int, Int?)> {
  place(pieces, hikers).map(placement => (placement.piece.grams, placement.carrier))
}

fn tent(grams: Int) -> Piece { Piece { id: "tent", grams } }
fn axe(grams: Int) -> Piece { Piece { id: "axe", grams, is_adults_only: true } }
fn child(room: Size) -> Bearer { Bearer { room } }
fn adult(room: Size) -> Bearer { Bearer { room, is_adult: true } }

test "the heaviest piece goes first, and the most room is worked out again for each" {
  expect placed([1, 4, 2], [3, 6]) == [(4, some(1)), (2, some(0)), (1, some(1))]
}

test "a piece that fits nobody is unplaced, and lighter ones are still placed" {
  expect placed([2, 9], [3, 1]) == [(9, none), (2, some(0))]
}

test "a piece may fill someone's room to the gram" {
  expect placed([3000, 1], [3000]) == [(3000, some(0)), (1, none)]
}

test "with nobody to carry, everything is unplaced" {
  expect placed([5], []) == [(5, none)]
  expect placed([], [5]).is_empty()
}

test "ties go to the piece and the hiker that are listed first" {
  twins = [Piece { id: "first", grams: 2 }, Piece { id: "second", grams: 2 }]
  expect place(twins, [child(3), child(3)])
    == [Placement { piece: twins[0], carrier: 0 }, Placement { piece: twins[1], carrier: 1 }]
}

test "adults-only pieces go first, so that a tent doesn't fill the adult's pack" {
  expect outline([tent(5), axe(1), tent(4), axe(2)], [adult(6), child(5)])
    == [(2, some(0)), (1, some(0)), (5, some(1)), (4, none)]
}

test "an adults-only piece goes to the adult with the most room, however much a child has" {
  expect outline([axe(2), axe(2), axe(2)], [child(99), adult(2), adult(3)])
    == [(2, some(2)), (2, some(1)), (2, none)]
  expect outline([axe(1)], [child(99)]) == [(1, none)]
}

test "a piece goes to the roomiest in its first family, for as long as one has room" {
  stove = Piece { ..tent(2), first_family: "berg" }
  hikers = [child(9), Bearer { room: 2, family_id: "berg" }, Bearer { room: 3, family_id: "berg" }]
  expect outline([stove, stove, stove], hikers) == [(2, some(2)), (2, some(1)), (2, some(0))]
}

test "an adults-only piece passes over the children in its first family" {
  (nils, ann) = (Bearer { ..child(9), family_id: "berg" }, Bearer { ..adult(1), family_id: "berg" })
  theirs = Piece { ..axe(1), first_family: "berg" }
  expect outline([theirs, theirs], [adult(5), nils, ann]) == [(1, some(2)), (1, some(0))]
}

// With so few weights, ties and exact fits are common.
type Small = Int where 0 <= it <= 6

test "with no mark and no first family, weight and room alone decide" (
  weights: List<Small>,
  people: List<(Small, Bool)>,
) {
  var left: List<Int> = people.map(((room, _)) => Int(room)), expected = List<(Int, Int?)>()
  for grams in weights.sorted().reversed() {
    carrier = if left.max() is some(most) and most >= grams { left.find(most) } else { none }
    if carrier is some(i) { left[i] -= grams }
    expected.push((grams, carrier))
  }

  hikers = people.map(((room, is_adult)) => Bearer { room, is_adult })
  expect outline(weights.map(grams => tent(grams)), hikers) == expected
}
