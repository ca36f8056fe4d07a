import ./stock { Stock }

test "the player has to hold more of the money than anyone, and a tie isn't enough" {
  var port = Port([Good.bone; 12], Stock.holding([:spore, :spore]))
  port.supply(:vee, :spore, 1)
  expect judge(port, none) == :no_money
  expect judge(port, :spore) == :yours(:spore)
  port.supply(:vee, :spore, 1)
  expect judge(port, :spore) == :held_by(:vee, :spore)
}

expect rank_for(99) == :peddler and rank_for(100) == :merchant
expect next_rank(100) == :magnate and next_rank(400) is none
