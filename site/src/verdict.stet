// How a season turned out.
import ./goods { Good, Species }
import ./port { Port }
import ./stock { Stock }

pub type Verdict = no_money | held_by(Species, Good) | rivals(Good) | yours(Good)

spec fn beats_every_alien(port: Port, cargo: Stock, good: Good) -> Bool {
  every alien in port.aliens { alien.hold.count(good) < cargo.count(good) }
}

// The center is the player's if they hold more of the port's money than the rival and every alien.
// Otherwise it's the rival's if that holds more than every alien. In a game alone, the rival's
// cargo is empty.
pub fn judge(port: Port, money: Good?) -> Verdict {
  spec player = port.cargo_of(:player)
  spec rival = port.cargo_of(:rival)
  claim match result {
    :no_money => money is none
    :yours(good) => money == good
      and beats_every_alien(port, player, good)
      and rival.count(good) < player.count(good)
    :rivals(good) => money == good
      and beats_every_alien(port, rival, good)
      and player.count(good) <= rival.count(good)
    :held_by(species, good) => {
      most = port.alien(species).hold.count(good)
      money == good
        and player.count(good) <= most
        and rival.count(good) <= most
        and every alien in port.aliens { alien.hold.count(good) <= most }
    }
  }

  good = money else return :no_money
  richest = port.aliens.max_by(alien => alien.hold.count(good)) else panic("the port has no aliens")
  most = richest.hold.count(good)
  (yours, rivals) = (port.cargo_of(:player).count(good), port.cargo_of(:rival).count(good))
  if yours > max(most, rivals) { return :yours(good) }
  if rivals > most { return :rivals(good) }
  :held_by(richest.species, good)
}

pub table Rank | title: Str     | fortune: Int {
  stowaway     | "Stowaway"     | 0
  peddler      | "Peddler"      | 30
  merchant     | "Merchant"     | 100
  magnate      | "Magnate"      | 200
  mint         | "Living Mint"  | 300
  bank         | "Central Bank" | 400
}

pub fn rank_for(fortune: Int) -> Rank {
  Rank.all.last_where(rank => rank.fortune <= fortune) else :stowaway
}

pub fn next_rank(fortune: Int) -> Rank? { Rank.all.first_where(rank => rank.fortune > fortune) }
