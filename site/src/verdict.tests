test "the player has to hold more of the money than anyone, and a tie isn't enough" {
  var port = Port([Good.bone; 12], [Stock.holding([:spore, :spore]), Stock()])
  port.supply(:vee, :spore, 1)
  expect judge(port, none) == :no_money
  expect judge(port, :spore) == :yours(:spore)
  port.supply(:vee, :spore, 1)
  expect judge(port, :spore) == :held_by(:vee, :spore)
}

fn verdict_for(yours: Size, rivals: Size, vees: Size) -> Verdict {
  spores = [yours, rivals].map(count => Stock.holding(List.filled(count, Good.spore)))
  var port = Port([Good.bone; 12], [spores[0], spores[1]])
  port.supply(:vee, :spore, vees)
  judge(port, :spore)
}

test "the rival wins a tie with the player, and an alien wins a tie with either" {
  expect verdict_for(3, 2, 2) == :yours(:spore)
  expect verdict_for(3, 3, 2) == :rivals(:spore) and verdict_for(1, 3, 2) == :rivals(:spore)
  for (yours, rivals) in [(1, 3), (3, 1), (3, 3)] {
    expect verdict_for(yours, rivals, 3) == :held_by(:vee, :spore)
  }
}

expect rank_for(99) == :peddler and rank_for(100) == :merchant
expect next_rank(100) == :magnate and next_rank(400) is none
