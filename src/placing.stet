// Decides who carries what. This knows only weights and room, both in grams.

pub data Piece { id: Text, grams: Int }

// `carrier` is a position in the list of rooms, or none for a piece that's unplaced.
pub data Placement { piece: Piece, carrier: Int? }

// Places the heaviest piece first, each with whoever has the most room left. In a tie, the piece or
// the hiker that's listed first wins.
pub fn place(pieces: [Piece], rooms: [Size]) -> List<Placement> {
  // Every piece is in the answer once, heaviest first.
  claim is_permutation(result.map(placement => placement.piece), pieces)
  claim every i in 1..result.size { result[i - 1].piece.grams >= result[i].piece.grams }
  claim every i in 0..result.size { is_right_choice(result[i], rooms, result[..i]) }

  // Whatever the order, nobody is overloaded.
  claim every hiker in 0..rooms.size { load(result, hiker) <= rooms[hiker] }

  heaviest_first = pieces.sorted_by(piece => -piece.grams)
  var placements = List<Placement>(), left: List<Size> = copy rooms
  for done, piece in heaviest_first {
    invariant placements.map(placement => placement.piece) == heaviest_first[..done]
    invariant left.size == rooms.size
    invariant every hiker in 0..rooms.size { left[hiker] == rooms[hiker] - load(placements, hiker) }
    invariant every i in 0..placements.size {
      is_right_choice(placements[i], rooms, placements[..i])
    }

    carrier = roomiest(left, piece.grams)
    if carrier is some(hiker) { left[hiker] -= piece.grams }
    placements.push(Placement { piece, carrier })
  }

  placements
}

// Returns who has the most room, if that's enough.
fn roomiest(rooms: [Size], grams: Int) -> Int? {
  most = try rooms.max()
  if most >= grams { rooms.find(most) } else { none }
}

pub spec fn load(placements: [Placement], hiker: Int) -> Int {
  placements.sum(placement => if placement.carrier == hiker { placement.piece.grams } else { 0 })
}

// The carrier had room, and nobody had more. A piece is unplaced only if nobody had room for it.
spec fn is_right_choice(placement: Placement, rooms: [Size], earlier: [Placement]) -> Bool {
  match placement.carrier {
    some(chosen) => 0 <= chosen < rooms.size
      and placement.piece.grams <= rooms[chosen] - load(earlier, chosen)
      and every other in 0..rooms.size {
        rooms[other] - load(earlier, other) <= rooms[chosen] - load(earlier, chosen)
      }
    none => every hiker in 0..rooms.size {
      rooms[hiker] - load(earlier, hiker) < placement.piece.grams
    }
  }
}
