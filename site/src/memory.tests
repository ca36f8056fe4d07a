fn memory_of(span: Size, swaps: [(Good, Good)]) -> Memory {
  var memory = Memory(span)
  for (paid, bought) in swaps { memory.witness(Sighting { paid, bought }) }
  memory
}

test "an alien that has seen nothing believes nothing" (good: Good) {
  expect Memory(20).belief(good) == 0
  expect Memory(20).trusted() is none
}

test "both goods in a swap count, until the swap is forgotten" {
  memory = memory_of(2, [(:bone, :egg), (:shell, :egg), (:cog, :shell)])
  expect [Good.bone, :egg, :shell, :cog].map(good => memory.belief(good)) == [0, 1, 2, 1]
}

test "a good is trusted once it fills two fifths of the memory" {
  swaps = [(Good.shell, Good.egg), (:cog, :shell), (:shell, :bone), (:shell, :eye)]
  expect memory_of(10, swaps[..3]).trusted() is none
  expect memory_of(10, swaps).trusted() == :shell
}

test "neither of two level goods is trusted" {
  expect memory_of(2, [(:shell, :egg), (:egg, :shell)]).trusted() is none
}
