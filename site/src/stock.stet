import ./goods { Good }

// A pile of items. Each count is a whole number, and can't go below zero.
pub type Stock { counts: [Size; 12] }

pub fn Stock.new() -> Stock { Stock { counts: [0; 12] } }

pub fn Stock.holding(items: [Good]) -> Stock {
  var stock = Stock()
  for good in items { stock.add(good, 1) }
  stock
}

pub fn Stock.count(self, good: Good) -> Size { @counts[Int(good)] }

pub fn Stock.has(self, good: Good) -> Bool { @count(good) > 0 }

pub fn Stock.total(self) -> Int {
  claim result == Good.all.sum(good => Int(@count(good)))

  @counts.sum(count => Int(count))
}

// Returns each good that's in the pile, once.
pub fn Stock.kinds(self) -> List<Good> {
  claim every good: Good { result.has(good) == (@count(good) > 0) }

  Good.all.filter(good => @has(good))
}

pub fn Stock.add(edit self, good: Good, count: Size) {
  claim @count(good) == old @count(good) + count and @total() == old @total() + count
  claim every other: Good { other == good or @count(other) == (old self).count(other) }

  @counts[Int(good)] += count
}

pub fn Stock.plus(self, other: Stock) -> Stock {
  claim every good: Good { result.count(good) == @count(good) + other.count(good) }

  var both = copy self
  for good in Good.all { both.add(good, other.count(good)) }
  both
}

pub fn Stock.remove(edit self, good: Good, count: Size) {
  proved require count <= @count(good)
  claim @count(good) == old @count(good) - count and @total() == old @total() - count
  claim every other: Good { other == good or @count(other) == (old self).count(other) }

  @counts[Int(good)] -= count
}

test "a pile counts each good separately" {
  var stock = Stock.holding([:bone, :shell, :bone, :egg])
  stock.remove(:egg, 1)
  expect stock.kinds() == [:shell, :bone]
  expect stock.count(:bone) == 2 and stock.total() == 3
}
