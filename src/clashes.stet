// Tells a real clash from a name that another file is about to vacate.

// The name that something in the folder will have once the batch is done. The name that it gives
// up plays no part, which is why swaps and chains go through. `key` is the name as the disk
// compares it. A bystander has no row in the preview, and comes after all that have one.
pub data Outcome { key: Text, moves: Bool, is_bystander: Bool = false }

// Two things that both stay where they are already live side by side, whatever their keys.
pub spec fn collide(outcomes: [Outcome], a: Int, b: Int) -> Bool {
  0 <= a < outcomes.size
    and 0 <= b < outcomes.size
    and a != b
    and outcomes[a].key == outcomes[b].key
    and (outcomes[a].moves or outcomes[b].moves)
}

// For each outcome, returns the position of another that it collides with, if there is one.
pub fn find_rivals(outcomes: [Outcome]) -> List<Size?> {
  claim result.size == outcomes.size

  // Every clash that's reported is real.
  claim every a in 0..outcomes.size {
    if result[a] is some(b) { collide(outcomes, a, b) }
  }

  // None is missed.
  claim every a in 0..outcomes.size {
    if result[a] is none {
      every b in 0..outcomes.size { not collide(outcomes, a, b) }
    }
  }

  holders = positions_by_key(outcomes)
  var rivals = List<Size?>()
  for at, outcome in outcomes { rivals.push(rival_among(outcomes, at, holders[outcome.key])) }

  rivals
}

fn rival_among(outcomes: [Outcome], at: Size, holders: [Size]) -> Size? {
  // The other rivals are red themselves, but the user learns of a bystander only if it's named.
  if holders.last() is some(last)
      and last != at
      and outcomes[last].is_bystander
      and outcomes[at].moves {
    return last
  }

  for other in holders {
    if other != at and (outcomes[at].moves or outcomes[other].moves) { return other }
  }

  none
}

fn positions_by_key(outcomes: [Outcome]) -> Map<Text, List<Size>> {
  claim every at, outcome in outcomes { result.get(outcome.key) is some(group) and group.has(at) }
  claim every key, group in result {
    every at in group { at < outcomes.size and outcomes[at].key == key }
  }

  var groups = Map<Text, List<Size>>()
  for at, outcome in outcomes { groups.get_or_insert(outcome.key, []).push(at) }
  groups
}

// For each key, returns the position of another that's the same, if there is one.
pub fn find_twins(keys: [Text]) -> List<Size?> {
  claim result.size == keys.size
  claim every a in 0..keys.size {
    if result[a] is some(b) {
      b < keys.size and b != a and keys[b] == keys[a]
    } else {
      every b in 0..keys.size { b == a or keys[b] != keys[a] }
    }
  }

  var twins = List<Size?>(), firsts = Map<Str, Size>()
  for at, key in keys {
    invariant twins.size == at
    invariant every seen, first in firsts { first < at and keys[first] == seen }
    invariant every a in 0..at {
      firsts.get(keys[a]) is some(first)
        and if twins[a] is some(b) {
          b < at and b != a and keys[b] == keys[a]
        } else {
          first == a and every b in 0..at { b == a or keys[b] != keys[a] }
        }
    }

    first = firsts.get_or_insert(key, at)
    twins.push(if first == at { none } else { first })
    if first != at { twins[first] = at }
  }

  twins
}
