import ./swap { Speculator, Swap, Terms }

fn exchange(paid: Good, bought: Good, terms: Terms = :plain(:nib)) -> Exchange {
  dealer: Speculator? = if terms is :plain(_) { none } else { :player }
  Exchange { swap: Swap { seller: :krag, paid, bought, terms }, witnesses: [], dealer }
}

test "strands count the aliens' swaps in both directions, and leave out the player's" {
  web = Web([
    exchange(:shell, :egg),
    exchange(:egg, :shell),
    exchange(:egg, :bone, terms: :subsidized(:nib, :cog)),
    exchange(:cog, :bone, terms: :haggled(2)),
  ])
  expect web.strands()
    == [Strand { from: :shell, to: :egg, swaps: 2 }, Strand { from: :egg, to: :bone, swaps: 1 }]
  expect web.hub() == :egg and web.share(:egg) == 100 and web.share(:shell) == 66
}

test "only the last thirty swaps are in the web" {
  oldest = List.filled(1, exchange(:cog, :bone))
  expect Web(oldest + List.filled(29, exchange(:shell, :egg))).strands().size == 2
  expect Web(oldest + List.filled(30, exchange(:shell, :egg))).strands().size == 1
}

expect Web([]).strands().is_empty() and Web([]).share(:shell) == 0
