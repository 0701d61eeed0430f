// Decides which gear comes off a hiker who has too much. A change to their pack and an undo both
// go by this, so they shed the same gear.
import ./rows { Item }

// Each item comes with its id.
pub data Split { kept: List<(Text, Item)>, shed: List<(Text, Item)> }

// Sheds one item at a time, until `excess` grams have gone. In a tie, the first that's listed goes.
pub fn split(gear: [(Text, Item)], excess: Int) -> Split {
  claim is_split_of(result, gear) and weight_of(result.shed) >= excess

  // Nothing is shed that there would be room for in the end.
  claim every row in gear {
    result.kept.has(row) or weight_of(result.shed) - row.1.grams < excess
  }

  var kept = gear.list(), shed = List<(Text, Item)>(), still_over = excess
  while still_over > 0 {
    invariant is_split_of(Split { kept, shed }, gear) and still_over == excess - weight_of(shed)
    invariant every row in gear {
      kept.has(row)
        or (still_over + row.1.grams > 0
          and (still_over <= 0 or every other in kept { other.1.grams <= row.1.grams }))
    }

    row = kept.remove(next_to_drop(kept, still_over))
    still_over -= row.1.grams
    shed.push(row)
  }

  Split { kept, shed }
}

// Gives the position of the lightest item that makes up the excess by itself, or else the heaviest.
fn next_to_drop(gear: [(Text, Item)], excess: Int) -> Int {
  claim 0 <= result < gear.size
  claim gear[result].1.grams >= excess or every row in gear { row.1.grams <= gear[result].1.grams }

  best = gear.min_by(((_, item)) => (item.grams < excess, (item.grams - excess).abs()))
  gear.find(best else panic("a load is made of items")) else never
}

pub spec fn weight_of(gear: [(Text, Item)]) -> Int { gear.sum(((_, item)) => item.grams) }

// Both parts come from the gear, weigh as much together, and have no item twice.
spec fn is_split_of(parts: Split, gear: [(Text, Item)]) -> Bool {
  weight_of(parts.kept) + weight_of(parts.shed) == weight_of(gear)
    and every row in parts.kept { gear.has(row) }
    and every row in parts.shed { gear.has(row) }
    and if gear.all_distinct(row => row.0) { (parts.kept + parts.shed).all_distinct(row => row.0) }
}
