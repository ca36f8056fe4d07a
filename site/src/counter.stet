// Where the player makes deals.
import widgets/tabs
import ./deal_rows { BidRow, ExchangeRow, TradeRow }
import ./deals
import ./goods { Good }
import ./picked
import ./rival { RivalsMoves }
import ./session
import ./swap { Swap }

table Desk  | title: Str {
  gather    | "Gather"
  spend     | "Spend"
  barter    | "Barter"
  subsidize | "Subsidize"
}

fn Desk.purpose(self, backed: Good) -> Text {
  match self {
    :gather => "Hoard {backed.many}, but leave some to go round."
    :spend => "Pay with {backed.many}. The seller and both its neighbors will see."
    :barter => "Swap other goods, for rent and sweeteners."
    :subsidize => "Add a sweetener when an alien pays with {backed.many}. All twelve will see."
  }
}

fn Desk.excuse(self, backed: Good, makers_need: Good) -> Text {
  match self {
    :gather => "No {backed.many} are on offer. {backed.maker().title} makes them, and needs {makers_need.counted(1)} a day."
    :spend => "You have no {backed.many} that anyone will take."
    :barter => "You have nothing else that anyone will take."
    :subsidize => "There's no bid in {backed.many} that your goods could sweeten."
  }
}

fn desk_for(swap: Swap, backed: Good) -> Desk {
  if swap.bought == backed { :gather } else if swap.paid == backed { :spend } else { :barter }
}

var desk = Desk.gather

pub view Counter() {
  if session.is_market_open {
    if session.rival is not none {
      <h2>
        if session.is_rivals_turn { "The rival is moving…" } else { "The rival's turn" }
      </h2>
      <RivalsMoves/>
    }
    if not session.is_rivals_turn { <MarketReport/> }
  } else if session.port.cargo_of(:player).total() == 0 {
    <p class="notice">
      "All seven arms are empty. You can watch the season out, or start a new game."
    </p>
  } else if session.player.deals_left == 0 {
    <p class="notice">"Your arms are tired. End the day, and see what the aliens do."</p>
  } else {
    <Desks/>
  }
}

view MarketReport() {
  <h2>
    if session.market_swaps.is_empty() {
      "The aliens find nothing to swap"
    } else {
      "The aliens are trading…"
    }
  </h2>
  <ul>
    for turn, exchange in session.market_swaps key turn {
      <ExchangeRow exchange={exchange}/>
    }
  </ul>
}

view Desks() {
  live backed = session.player.backed
  live trades = deals.trades(session.game.port, session.game.room(:player), :player)
    .filter(swap => picked.includes(swap))
  live bids = deals.bids(session.game.port, @backed, :player)
    .filter(bid => picked.includes(bid.unsweetened()))

  fn count_at(desk: Desk) -> Int {
    if desk == :subsidize {
      @bids.size
    } else {
      @trades.count(swap => desk_for(swap, @backed) == desk)
    }
  }

  <tabs.Tabs
    id="desks"
    class="desks"
    aria-label="Deals"
    items={Desk.all}
    selected={@desk}
    on.select={@desk = value}
  >
    view label(each_desk) { "{each_desk.title} " <small>"{count_at(each_desk)}"</small> }
  </tabs.Tabs>
  <tabs.Panel id="desks" class="desk">
    <p class="purpose">{@desk.purpose(@backed)}</p>
    if count_at(@desk) == 0 and picked.subject is not none {
      <p class="notice">"No deal here matches what you've picked."</p>
    } else if count_at(@desk) == 0 {
      <p class="notice">{@desk.excuse(@backed, session.port.alien(@backed.maker()).need)}</p>
    }
    <ul key={@desk} tabindex="-1">
      if @desk == :subsidize {
        for bid in @bids key (bid.buyer, bid.seller, bid.bought) { <BidRow bid={bid}/> }
      }
      for swap in @trades.filter(it => desk_for(it, @backed) == @desk)
          key (swap.seller, swap.paid, swap.bought) {
        <TradeRow swap={swap}/>
      }
    </ul>
  </tabs.Panel>
}
