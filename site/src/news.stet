// What's happening in the port, in words.
import ./alien { Alien }
import ./game { Dawn, Move }
import ./goods { Good }
import ./stock { Stock }
import ./swap { Exchange, Swap }
import ./wealth { Poll }

pub fn capitalized(words: Str) -> Text { words[..1].upper_ascii() + words[1..] }

pub fn headline(poll: Poll) -> Text {
  if poll.money() is some(money) { return "{capitalized(money.many)} are money" }

  match Good.all
      .filter(good => poll.believers(good) >= 3)
      .sorted_by(good => -poll.believers(good)) {
    [] => "Nothing is money yet"
    [only] => "{capitalized(only.many)} are catching on"
    [first, second, ..] => "{capitalized(first.many)} or {second.many}?"
  }
}

fn terms_of(swap: Swap) -> Text {
  "{swap.seller.title} {swap.paid.counted(1)} for {swap.bought.counted(swap.lot())}"
}

pub fn report(exchange: Exchange) -> Text {
  (swap, audience) = (exchange.swap, "{exchange.witnesses.size} saw it.")
  if exchange.dealer == :rival { return "{rivals_move(:deal(swap))} {audience}" }

  buyer = swap.buyer()?.title else "You"
  extra = if swap.sweetener() is some(good) { ", and you added {good.counted(1)}" } else { "" }
  "{buyer} gave {terms_of(swap)}{extra}. {audience}"
}

pub fn rivals_move(move: Move) -> Text {
  match move {
    :deal(swap) if swap.terms is :subsidized(buyer, good) =>
      "The rival added {good.counted(1)} so that {buyer.title} gave {terms_of(swap)}."
    :deal(swap) => "The rival gave {terms_of(swap)}."
    :rent_locker => "The rival rented a locker."
    :return_locker => "The rival returned a locker."
    :back(good) => "The rival switched to backing {good.many}."
    :set_aside(_) => panic("the rival sets nothing aside")
    :end_day => panic("the rival's turn stops short of ending the day")
  }
}

pub fn morning_report(dawn: Dawn) -> Text {
  rent = dawn.rent_of(:player)
  if rent.is_empty() {
    return "Lines join goods that were lately swapped. Pick an alien to read its mind."
  }

  "Last night's rent was {listed(rent)}."
}

pub fn listed(items: [Good]) -> Text {
  pile = Stock.holding(items)
  pile.kinds().map(good => good.counted(pile.count(good))).join(" and ")
}

pub fn named(goods: [Good]) -> Text {
  names = goods.map(good => good.many)
  if names.size <= 2 { return names.join(" and ") }
  "{names[..names.size - 1].join(", ")} and {names[names.size - 1]}"
}

pub fn proposal(swap: Swap) -> Text {
  terms = terms_of(swap)
  match swap.terms {
    :haggled(_) => "Give {terms}"
    :plain(buyer) => "{buyer.title} gives {terms}"
    :subsidized(buyer, good) => "Add {good.counted(1)} so that {buyer.title} gives {terms}"
  }
}

pub fn introduction(alien: Alien) -> Text {
  trusted = alien.memory.trusted()?.many else "nothing"
  "{alien.species.title} makes {alien.species.makes.many}, needs {alien.need.many} and trusts {trusted}"
}
