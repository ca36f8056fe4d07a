// How a season turned out.
import ./goods { Good, Species }
import ./port { Port }

pub type Verdict = no_money | held_by(Species, Good) | yours(Good)

// The center is the player's if they hold more of the port's money than any alien does.
pub fn judge(port: Port, money: Good?) -> Verdict {
  claim match result {
    :no_money => money is none
    :yours(good) => money == good
      and every alien in port.aliens { alien.hold.count(good) < port.cargo.count(good) }
    :held_by(species, good) => {
      most = port.alien(species).hold.count(good)
      money == good
        and port.cargo.count(good) <= most
        and every alien in port.aliens { alien.hold.count(good) <= most }
    }
  }

  good = money else return :no_money
  rival = port.aliens.max_by(alien => alien.hold.count(good)) else panic("the port has no aliens")
  if port.cargo.count(good) > rival.hold.count(good) { return :yours(good) }
  :held_by(rival.species, good)
}

pub table Rank | title: Str     | fortune: Int {
  stowaway     | "Stowaway"     | 0
  peddler      | "Peddler"      | 30
  merchant     | "Merchant"     | 100
  magnate      | "Magnate"      | 200
  mint         | "Living Mint"  | 300
  bank         | "Central Bank" | 400
}

pub fn rank_for(fortune: Int) -> Rank {
  Rank.all.last_where(rank => rank.fortune <= fortune) else :stowaway
}

pub fn next_rank(fortune: Int) -> Rank? { Rank.all.first_where(rank => rank.fortune > fortune) }
