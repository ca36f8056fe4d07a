// These read the picture and the race back, and compare them with what's worked out here from the
// port's bare log.
import test_tabs { BrowserTab, css, wait }
import ./goods { Species }
import ./helpers { advised, alone, dock, idle, pass_days, resume }
import ./swap { Swap }

with test_tabs

fn log_after(days: Size) -> List<Exchange> { idle(alone(1), days).replay().port.log }

fn last_swaps(log: [Exchange], count: Int) -> List<Swap> {
  log.reversed()[..min(count, log.size)].map(exchange => exchange.swap)
}

fn count_with(swaps: [Swap], good: Good) -> Int {
  swaps.count(swap => [swap.paid, swap.bought].has(good))
}

fn trusts(log: [Exchange], species: Species, good: Good) -> Bool {
  seen = last_swaps(log.filter(exchange => exchange.witnesses.has(species)), species.memory_span)
  F64(count_with(seen, good)) >= 0.399 * F64(species.memory_span)
    and Good.all.all(other => other == good or count_with(seen, other) < count_with(seen, good))
}

fn place_of(tab: BrowserTab, good: Good) -> Text {
  transform =
    tab.attribute(css(".node.good-{good.name}"), "transform") else panic("it has no place")
  transform.replace("translate(", "").replace(")", "")
}

test "each strand joins two goods that were swapped, and is thicker for more swaps" {
  days = each(0, 4)
  tab = dock()
  pass_days(tab, days)
  wait(2s)

  swaps = last_swaps(log_after(days), 30)
  places = Good.all.map(good => place_of(tab, good))
  var strands = 0
  for from in Good.all {
    for to in Good.all[Int(from) + 1..] {
      count = swaps.count(it => [(from, to), (to, from)].has((it.paid, it.bought)))
      if count == 0 { continue }
      strand = css(".strand[d='M{places[Int(from)]} L{places[Int(to)]}']")
      expect tab.attribute(strand, "stroke-width")?.to_float() == 1.0 + 1.5 * F64(count)
      strands += 1
    }
  }

  expect tab.count(css(".strand")) == strands
}

test "the rings, the race and the chart show what the aliens have witnessed" {
  days = each(3, 9)
  tab = dock()
  pass_days(tab, days)

  log = log_after(days)
  expect tab.count(css(".faith")) > 0
  for good in Good.all {
    believers = Species.all.filter(species => trusts(log, species, good))
    ringed = tab.texts(css(".berth:has(.faith.good-{good.name}) text"))
    expect ringed == believers.map(species => "{species.title}")
    expect tab.count(css(".runner.good-{good.name} .won")) == believers.size

    share = count_with(last_swaps(log, 30), good) * 100 / 30
    line = tab.attribute(css(".share.good-{good.name}"), "d") else ""
    expect line.ends_with("L{days * 10} {(F64(100 - share) / 2.0).to_fixed(1)}h0")
  }
}

test "the good that becomes money ends up shining at the center" {
  set_time_limit(120s)
  tab = dock()
  expect tab.is_visible("Nothing is money yet") and tab.count(css(".rays")) == 0
  pass_days(tab, 19)
  wait(2s)

  log = log_after(19)
  money = Good.all.first_where(good => Species.all.count(it => trusts(log, it, good)) >= 9)
    else panic("this port has no money")
  expect tab.texts(css("#stage h2")).map(it => it.lower_ascii()) == ["{money.many} are money"]
  expect tab.count(css(".node.good-{money.name} .rays")) == 1
  expect place_of(tab, money).replace("-", "") == "0.0 0.0"
}

test "the money is at the center, even if another good has lately been busier" {
  tab = resume(advised(alone(341, :stone), 20))
  expect tab.is_visible("Humming stones are money") and tab.is_visible("The center is yours")
  expect tab.is_visible("Humming stones are in 50% of recent swaps")
  expect tab.is_visible("Feathers are in 56% of recent swaps")
  expect place_of(tab, :stone).replace("-", "") == "0.0 0.0"
}

test "a nameplate shows what the alien needs, and dims once it has one" {
  tab = dock()
  expect tab.texts(css(".berth:has(.need .good-bone) text")) == ["Ooloo"]
  expect tab.texts(css(".berth:has(.need.met) text")) == ["Murl"]
  tab.click("Give Ooloo 1 old bone for 3 shells")
  expect tab.texts(css(".berth:has(.need.met) text")) == ["Ooloo", "Murl"]
}
