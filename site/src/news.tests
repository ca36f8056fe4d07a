import ./goods { Species }
import ./port { Port }

// Has each of these species trade with the player until it and its neighbors trust the good.
fn win_over(edit port: Port, sellers: [Species], good: Good) {
  for seller in sellers {
    for round in 0..16 {
      bought = if round % 2 == 0 { Good.cog } else { Good.bone }
      port.supply(seller, bought, 1)
      port.exchange(Swap { seller, paid: good, bought, terms: :haggled(1) }, [], dealer: :player)
      port.consume(seller)
    }
  }
}

test "the headline follows the race" {
  var needs = [Good.shell; 12]
  needs[Int(Species.krag)] = :spore
  cargo = Stock.holding(List.filled(48, Good.shell) + List.filled(16, Good.spore))
  var port = Port(needs, [cargo, Stock()])
  expect headline(Poll(port)) == "Nothing is money yet"
  win_over(edit port, [:krag], :spore)
  expect headline(Poll(port)) == "Spores are catching on"
  win_over(edit port, [:murl, :plim], :shell)
  expect headline(Poll(port)) == "Shells or spores?"
  win_over(edit port, [:quill], :shell)
  expect headline(Poll(port)) == "Shells are money"
}
