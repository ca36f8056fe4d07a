// Which good is money, and what that makes everyone's holdings worth.
import ./alien { Alien }
import ./goods { Good }
import ./port { Port }
import ./stock { Stock }

pub const believers_for_money = 9

// The good that each species trusts, if it trusts any.
pub type Poll { votes: List<Good> }
  claim @votes.size <= 12

pub spec fn trusting(aliens: [Alien], good: Good) -> Int {
  aliens.count(alien => alien.memory.trusted() == good)
}

pub fn Poll.new(port: Port) -> Poll {
  claim every good: Good { result.believers(good) == trusting(port.aliens, good) }

  Poll { votes: port.aliens.filter_map(alien => alien.memory.trusted()) }
}

pub fn Poll.believers(self, good: Good) -> Int { @votes.count(vote => vote == good) }

pub fn Poll.money(self) -> Good? {
  claim every good: Good { (result == good) == (@believers(good) >= 9) }

  Good.all.first_where(good => @believers(good) >= believers_for_money)
}

// An item is worth 1, and 1 more for each species that trusts it.
pub fn Poll.worth(self, good: Good) -> Int { 1 + @believers(good) }

pub fn Poll.fortune(self, stock: Stock) -> Int {
  Good.all.sum(good => @worth(good) * stock.count(good))
}

test "a good is money once nine species trust it" {
  expect Poll { votes: List.filled(8, Good.spore) + [:egg] }.money() is none
  expect Poll { votes: List.filled(9, Good.spore) + [:egg] }.money() == :spore
}

test "a fortune counts each item by how widely it's trusted" {
  poll = Poll { votes: [:spore, :egg, :spore, :spore] }
  expect poll.fortune(Stock.holding([:spore, :spore, :egg, :bone])) == 4 + 4 + 2 + 1
}
