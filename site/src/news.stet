// What's happening in the port, in words.
import ./alien { Alien }
import ./game { Dawn }
import ./goods { Good }
import ./stock { Stock }
import ./swap { Exchange, Swap }
import ./wealth { Poll }

pub fn capitalized(words: Str) -> Text { words[..1].upper_ascii() + words[1..] }

pub fn headline(poll: Poll) -> Text {
  if poll.money() is some(money) { return "{capitalized(money.many)} are money" }

  match Good.all
      .filter(good => poll.believers(good) >= 3)
      .sorted_by(good => -poll.believers(good)) {
    [] => "Nothing is money yet"
    [only] => "{capitalized(only.many)} are catching on"
    [first, second, ..] => "{capitalized(first.many)} or {second.many}?"
  }
}

pub fn report(exchange: Exchange) -> Text {
  swap = exchange.swap
  buyer = swap.buyer()?.title else "You"
  extra = if swap.sweetener() is some(good) { ", and you added {good.counted(1)}" } else { "" }
  "{buyer} gave {swap.seller.title} {swap.paid.counted(1)} for {swap.bought.counted(swap.lot())}"
    + "{extra}. {exchange.witnesses.size} saw it."
}

pub fn morning_report(dawn: Dawn) -> Text {
  if dawn.rent.is_empty() {
    return "Lines join goods that were lately swapped. Pick an alien to read its mind."
  }

  rent = Stock.holding(dawn.rent)
  "Last night's rent was {rent.kinds().map(good => good.counted(rent.count(good))).join(" and ")}."
}

pub fn proposal(swap: Swap) -> Text {
  terms = "{swap.seller.title} {swap.paid.counted(1)} for {swap.bought.counted(swap.lot())}"
  match swap.terms {
    :haggled(_) => "Give {terms}"
    :plain(buyer) => "{buyer.title} gives {terms}"
    :subsidized(buyer, good) => "Add {good.counted(1)} so that {buyer.title} gives {terms}"
  }
}

pub fn introduction(alien: Alien) -> Text {
  trusted = alien.memory.trusted()?.many else "nothing"
  "{alien.species.title} makes {alien.species.makes.many}, needs {alien.need.many} and trusts {trusted}"
}
