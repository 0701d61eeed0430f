// Decides who carries what. Weights and room are in grams.

// `first_family` is the id of a family whose hikers are tried before the others.
pub data Piece { id: Text, grams: Int, is_adults_only: Bool = false, first_family: Text? = none }

pub data Bearer { room: Size, is_adult: Bool = false, family_id: Text = "" }

// `carrier` is a position in the list of hikers, or none for a piece that's unplaced.
pub data Placement { piece: Piece, carrier: Int? }

// Places the heaviest piece first, each with whoever has the most room left and may carry it, in
// its first family or else in any. Adults-only pieces go before the rest, or the tents would fill
// the adults' packs. In a tie, the piece or the hiker that's listed first wins.
pub fn place(pieces: [Piece], hikers: [Bearer]) -> List<Placement> {
  // Every piece is in the answer once, in its turn.
  claim is_permutation(result.map(placement => placement.piece), pieces)
  claim every i in 1..result.size { may_precede(result[i - 1].piece, result[i].piece) }
  claim every i in 0..result.size { is_right_choice(result[i], hikers, result[..i]) }

  // Whatever the order, nobody is overloaded.
  claim every hiker in 0..hikers.size { load(result, hiker) <= hikers[hiker].room }

  in_turn = pieces.sorted_by(piece => (not piece.is_adults_only, -piece.grams))
  var placements = List<Placement>(), left: List<Size> = hikers.map(hiker => hiker.room)
  for done, piece in in_turn {
    invariant placements.map(placement => placement.piece) == in_turn[..done]
    invariant left.size == hikers.size
    invariant every hiker in 0..hikers.size { left[hiker] == room_left(hikers, placements, hiker) }
    invariant every i in 0..placements.size {
      is_right_choice(placements[i], hikers, placements[..i])
    }

    carrier = choose(piece, hikers, left)
    if carrier is some(hiker) { left[hiker] -= piece.grams }
    placements.push(Placement { piece, carrier })
  }

  placements
}

fn choose(piece: Piece, hikers: [Bearer], left: [Size]) -> Int? {
  proved require left.size == hikers.size

  if piece.first_family is some(id) and roomiest(piece, hikers, left, id) is some(own) {
    return own
  }

  roomiest(piece, hikers, left, family_id: none)
}

// Returns who has the most room, of those who may carry the piece and have enough. They're from
// that family, if one is given.
fn roomiest(piece: Piece, hikers: [Bearer], left: [Size], family_id: Str?) -> Int? {
  proved require left.size == hikers.size
  claim is_roomiest(result, piece, hikers, left, family_id, hikers.size)

  var best: Int? = none
  for i, hiker in hikers {
    invariant is_roomiest(best, piece, hikers, left, family_id, i)

    if family_id is some(id) and hiker.family_id != id { continue }
    if left[i] < piece.grams or (piece.is_adults_only and not hiker.is_adult) { continue }
    if best is some(other) and left[other] >= left[i] { continue }
    best = i
  }

  best
}

// Of the first `count` hikers, `best` is eligible and has the most room, or none is eligible.
spec fn is_roomiest(
  best: Int?,
  piece: Piece,
  hikers: [Bearer],
  left: [Size],
  family_id: Str?,
  count: Int,
) -> Bool {
  (if best is some(b) {
    0 <= b < count and is_eligible(piece, hikers[b], left[b], family_id)
  })
    and every i in 0..count {
      if is_eligible(piece, hikers[i], left[i], family_id) {
        best is some(b) and left[i] <= left[b]
      }
    }
}

spec fn is_eligible(piece: Piece, hiker: Bearer, room: Int, family_id: Str?) -> Bool {
  (family_id is none or family_id == hiker.family_id)
    and (hiker.is_adult or not piece.is_adults_only)
    and piece.grams <= room
}

pub spec fn load(placements: [Placement], hiker: Int) -> Int {
  placements.sum(placement => if placement.carrier == hiker { placement.piece.grams } else { 0 })
}

spec fn room_left(hikers: [Bearer], earlier: [Placement], hiker: Int) -> Int {
  hikers[hiker].room - load(earlier, hiker)
}

spec fn may_precede(first: Piece, second: Piece) -> Bool {
  if first.is_adults_only == second.is_adults_only {
    first.grams >= second.grams
  } else {
    first.is_adults_only
  }
}

spec fn can_take(piece: Piece, hikers: [Bearer], earlier: [Placement], hiker: Int) -> Bool {
  (hikers[hiker].is_adult or not piece.is_adults_only)
    and piece.grams <= room_left(hikers, earlier, hiker)
}

// The carrier could take it. Of the others who could, none was in its first family unless the
// carrier was too, and none on an equal footing had more room. A piece is unplaced only if nobody
// could take it.
spec fn is_right_choice(placement: Placement, hikers: [Bearer], earlier: [Placement]) -> Bool {
  piece = placement.piece
  match placement.carrier {
    some(chosen) => 0 <= chosen < hikers.size
      and can_take(piece, hikers, earlier, chosen)
      and every other in 0..hikers.size {
        if can_take(piece, hikers, earlier, other) {
          is_own = piece.first_family == hikers[chosen].family_id
          if is_own == (piece.first_family == hikers[other].family_id) {
            room_left(hikers, earlier, other) <= room_left(hikers, earlier, chosen)
          } else {
            is_own
          }
        }
      }
    none => every hiker in 0..hikers.size { not can_take(piece, hikers, earlier, hiker) }
  }
}
