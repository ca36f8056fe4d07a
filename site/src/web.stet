// The web of exchanges, which has a strand between two goods that were lately swapped.
import ./goods { Good }
import ./memory { Sighting }
import ./swap { Exchange }

pub const swaps_in_web = 30

pub data Strand { from: Good, to: Good, swaps: Int }

pub type Web { sightings: List<Sighting> }

// A speculator's own trades are left out, since the web shows what the aliens do with each other.
pub fn Web.new(log: [Exchange]) -> Web {
  all = log.filter(it => it.swap.buyer() is not none).map(it => it.swap.sighting())
  Web { sightings: all[max(0, all.size - swaps_in_web)..] }
}

pub fn Web.strands(self) -> List<Strand> {
  var strands = List<Strand>()
  for index, from in Good.all {
    for to in Good.all[index + 1..] {
      swaps = @sightings.count(sighting => sighting.shows(from) and sighting.shows(to))
      if swaps > 0 { strands.push(Strand { from, to, swaps }) }
    }
  }

  strands
}

// The percentage of swaps that had this good on one side. At 100, the web is a perfect star.
pub fn Web.share(self, good: Good) -> Int {
  if @sightings.is_empty() { return 0 }
  100 * @sightings.count(sighting => sighting.shows(good)) / @sightings.size
}

pub fn Web.hub(self) -> Good {
  Good.all.max_by(good => @share(good)) else panic("there are no goods")
}
