// Numbers that go on from those that the folder already has.
import ./listing { without_case }
import ./steps { FirstNumber, Name, Number, Side }

// One way to read a present name as a number in a series. A series is known by all that goes beside
// the number, with the separator, and without case.
pub data Reading { series: Text, number: FirstNumber, has_extension: Bool }

// A file that's to be numbered. If its present name is in its series already, `own` says how.
pub data Member { series: Text, own: Reading? }

// A number that a step hands out, to a file that had none in the series.
pub data NewNumber { series: Text, side: Side, number: Int }

// `stem` is what the earlier steps have made of the file's name.
pub fn Member.of(stem: Str, present_name: Str, step: Number) -> Member {
  claim if result.own is some(own) {
    own.series == result.series and readings(present_name, step.side).has(own)
  } else {
    every reading in readings(present_name, step.side) { reading.series != result.series }
  }

  series = without_case(steps.with_added(stem, "", step.side, step.separator))
  found = readings(present_name, step.side)
  own: Reading? = found.first_where(reading => reading.series == series)
  Member { series, own }
}

// No name has a number in the series that's above `limit`.
spec fn ends_by(limit: Int, series: Str, names: [Text], side: Side) -> Bool {
  every name in names {
    every reading in readings(name, side) { reading.series != series or reading.number <= limit }
  }
}

// Returns each member's number. `names` is all that the folder holds, and the typed names.
pub fn numbers(members: [Member], names: [Text], step: Number) -> List<Int> {
  claim result.size == members.size

  // A file keeps the number that it has, and any other gets one above all that are in use.
  claim every at, member in members {
    if member.own is some(own) {
      result[at] == own.number
    } else {
      result[at] >= step.first and ends_by(result[at] - 1, member.series, names, step.side)
    }
  }

  // New numbers rise in the list's order, so none is handed out twice.
  claim every b in 0..members.size {
    every a in 0..b {
      if members[a].own is none
          and members[b].own is none
          and members[a].series == members[b].series {
        result[a] < result[b]
      }
    }
  }

  var highest = highest_numbers(members, names, step.side), given = List<Int>()
  for at, member in members {
    invariant given.size == at
    invariant every each in members {
      highest.get(each.series) is some(limit) and ends_by(limit, each.series, names, step.side)
    }

    invariant every a in 0..at {
      members[a].own is not none or given[a] <= highest[members[a].series]
    }

    if member.own is some(own) {
      given.push(own.number)
    } else {
      number = max(highest[member.series] + 1, step.first)
      highest[member.series] = number
      given.push(number)
    }
  }

  given
}

// Says whether any of these names has one of the numbers, in its series.
pub fn is_any_in_use(new_numbers: [NewNumber], names: [Text]) -> Bool {
  claim result == any new in new_numbers {
    any name in names {
      any reading in readings(name, new.side) {
        reading.series == new.series and reading.number == new.number
      }
    }
  }

  wanted = Set.of(new_numbers)
  is_used_at(:start, wanted, names) or is_used_at(:end, wanted, names)
}

fn is_used_at(side: Side, wanted: Set<NewNumber>, names: [Text]) -> Bool {
  wanted.any(new => new.side == side)
    and names.any(name => readings(name, side).any(reading => wanted.has(NewNumber {
      series: reading.series,
      side,
      number: reading.number,
    })))
}

// Maps each member's series to its highest number, or to -1 if it has none.
fn highest_numbers(members: [Member], names: [Text], side: Side) -> Map<Text, Int> {
  claim every member in members {
    result.get(member.series) is some(limit) and ends_by(limit, member.series, names, side)
  }

  var highest = Map<Text, Int>()
  for member in members { highest[member.series] = -1 }
  for name in names { raise(edit highest, readings(name, side)) }

  highest
}

fn raise(edit highest: Map<Text, Int>, found: [Reading]) {
  claim every series, limit in old highest { highest.has(series) and highest[series] >= limit }
  claim every series, limit in highest {
    (old highest).has(series)
      and every reading in found { reading.series != series or reading.number <= limit }
  }

  for reading in found {
    if edit highest.get(reading.series) is some(number) { number = max(number, reading.number) }
  }
}

// A name can be in several series. With no separator, "a12" is 12 in "a" and 2 in "a1". And what
// looks like an extension may be none, as in "v1.2_007".
fn readings(name: Str, side: Side) -> List<Reading> {
  whole = without_case(name)
  parts = Name.split(whole)
  var found = stem_readings(whole, side, has_extension: false)
  if not parts.extension.is_empty() {
    found += stem_readings(parts.stem, side, has_extension: true)
  }

  found
}

fn stem_readings(stem: Str, side: Side, has_extension: Bool) -> List<Reading> {
  var found = List<Reading>()
  for length in 1..=stem.size {
    cut = if side is :start { length } else { stem.size - length }
    (some(start), some(end)) = (stem.slice(0, cut), stem.slice(cut, stem.size)) else break
    (digits, series) = if side is :start { (start, end) } else { (end, start) }

    // The limit is on the value, so that padding doesn't count toward a number's 15 digits.
    value = digits.parse_digits(10) else break
    number = FirstNumber.of(value) else break
    found.push(Reading { series, number, has_extension })
  }

  found
}
