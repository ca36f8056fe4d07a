// One deal in a list, with the reason that the alien would agree to it.
import icons { Icon }
import ./alien { Alien }
import ./creatures { Portrait }
import ./deals { Bid }
import ./goods { Good }
import ./news
import ./presses
import ./session
import ./swap { Exchange, Swap }
import ./tokens { Counted }

fn motive(alien: Alien, offered: Good, asked: Good) -> Text {
  title = alien.species.title
  if alien.needs(offered) { return "{title} needs {offered.many}" }
  "{title} has seen more {offered.many}: {alien.memory.belief(offered)} to {alien.memory.belief(asked)}"
}

// A row can still be there after its deal, and a double click shouldn't use up a second one.
fn make_deal(event: PointerEvent, swap: Swap) {
  if not presses.is_double_click(event) { session.play(:deal(swap)) }
}

pub view TradeRow(swap: Swap) {
  live seller = session.game.port.alien(swap.seller)
  live full_lot = deals.full_lot(session.game.port, swap)

  <li>
    <button class="plain deal" aria-label={news.proposal(swap)} on.click={make_deal(event, swap)}>
      <Portrait species={swap.seller}/>
      <span class="details">
        <Terms paid={swap.paid} bought={swap.bought} lot={swap.lot()}/>
        <small>{motive(@seller, swap.paid, swap.bought)}</small>
        if @full_lot > swap.lot() {
          <small class="cramped">"You'd get {@full_lot} if you had room"</small>
        }
      </span>
    </button>
  </li>
}

pub view BidRow(bid: Bid) {
  live is_willing = session.game.port.alien(bid.seller).accepts(bid.paid, bid.bought)

  <li class="deal">
    <span class="pair"><Portrait species={bid.buyer}/><Portrait species={bid.seller}/></span>
    <span class="details">
      <Terms paid={bid.paid} bought={bid.bought} lot={1}/>
      <small>
        "{bid.buyer.title} offers, and {bid.seller.title} "
        if @is_willing { "is willing" } else { "refuses" }
      </small>
      <span class="sweeteners">
        for good in bid.sweeteners {
          <button
            class="small"
            aria-label={news.proposal(bid.sweetened(good))}
            on.click={make_deal(event, bid.sweetened(good))}
          >
            "Add" <Counted good={good} count={1}/>
          </button>
        }
      </span>
    </span>
  </li>
}

pub view ExchangeRow(exchange: Exchange) {
  swap = exchange.swap
  buyer = swap.buyer() else return

  <li class="deal">
    <Portrait species={buyer}/>
    <span class="details">
      <Terms paid={swap.paid} bought={swap.bought} lot={1}/>
      <small>"{buyer.title} with {swap.seller.title}, seen by {exchange.witnesses.size}"</small>
    </span>
  </li>
}

view Terms(paid: Good, bought: Good, lot: Int) {
  <span class="terms">
    <Counted good={paid} count={1}/>
    <Icon name={icons.arrow_right}/>
    <strong><Counted good={bought} count={lot}/></strong>
  </span>
}
