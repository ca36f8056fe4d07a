// What an alien has seen, and what it believes as a result.
import ./goods { Good }

// All that an onlooker learns from a swap is which two goods changed hands.
pub data Sighting { paid: Good, bought: Good }

pub fn Sighting.shows(self, good: Good) -> Bool { @paid == good or @bought == good }

// Only the last `span` sightings count. `tallies` caches them by good, since every possible swap
// in the port consults it.
pub type Memory { pub readonly span: Size, pub readonly seen: List<Sighting>, tallies: [Size; 12] }
  claim every good: Good { @tallies[Int(good)] == times_seen(@seen, @span, good) }

fn times_seen(seen: [Sighting], span: Size, good: Good) -> Size {
  seen[max(0, seen.size - span)..].count(sighting => sighting.shows(good))
}

pub fn Memory.new(span: Size) -> Memory { Memory { span, seen: [], tallies: [0; 12] } }

pub fn Memory.witness(edit self, sighting: Sighting) {
  claim @seen == old @seen + [sighting] and @span == old @span

  @seen.push(sighting)
  for good in Good.all { @tallies[Int(good)] = times_seen(@seen, @span, good) }
}

// How easy the alien believes it is to trade this good onward.
pub fn Memory.belief(self, good: Good) -> Size {
  // It's the number of remembered swaps in which the good changed hands.
  spec remembered = @seen[max(0, @seen.size - @span)..]
  claim result == remembered.count(sighting => sighting.paid == good or sighting.bought == good)

  @tallies[Int(good)]
}

pub fn Memory.strongest_belief(self) -> Size { @tallies.max() else panic("there are no goods") }

// An alien trusts the good that it has seen most, once that fills two fifths of its memory. While
// two goods are level, it trusts neither.
pub fn Memory.trusted(self) -> Good? {
  claim every good: Good {
    is_ahead = every other: Good { other == good or @belief(other) < @belief(good) }
    (result == good) == (is_ahead and 5 * @belief(good) >= 2 * @span)
  }

  strongest = @strongest_belief()
  if strongest * 5 < @span * 2 or @tallies.count(tally => tally == strongest) > 1 { return none }
  Good.all.first_where(good => @belief(good) == strongest)
}
