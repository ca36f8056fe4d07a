// The picture of the station: twelve berths in a ring, round the web of exchanges.
import ./alien { Alien }
import ./creatures { Creature, RivalCreature }
import ./game { Seat }
import ./goods { Good }
import ./layout { Point }
import ./news
import ./picked
import ./port { Port }
import ./swap { Exchange }
import ./tokens { Disc }
import ./wealth { Poll }
import ./web { Web }

pub view Station(port: Port, rival: Seat?, latest: Exchange?) {
  <svg class="station" viewBox="-400 -392 800 792" role="group" aria-label="The station">
    <circle class="floor" r={layout.ring_radius}/>
    <circle class="hull" r={layout.ring_radius}/>
    <circle class="portholes" r={layout.ring_radius}/>
    <ExchangeWeb web={Web(port.log)} money={Poll(port).money()}/>
    for alien in port.aliens key alien.species { <Berth alien={alien}/> }
    if rival is some(seat) { <Mooring backed={seat.backed}/> }
    if latest is some(exchange) { <Handover key={port.log.size} exchange={exchange}/> }
  </svg>
}

view ExchangeWeb(web: Web, money: Good?) {
  live targets = layout.pulls(web, money)
  var pulls = layout.pulls(web, money)
  live places = Good.all.map(good => layout.node(good, @pulls[Int(good)]))

  // CSS can't ease the ends of a line, so the goods are moved a frame at a time.
  task drift {
    restart on @targets

    from = copy @pulls
    start = await Window.next_frame()
    while @pulls != @targets {
      left = (1.0 - min(1.0, (await Window.next_frame() - start) / 700.0)).pow(3.0)
      @pulls = List.filled_by(12, at => @targets[at] + (from[at] - @targets[at]) * left)
    }
  }

  for strand in web.strands() key (strand.from, strand.to) {
    from = @places[Int(strand.from)]
    to = @places[Int(strand.to)]
    busier = if web.share(strand.to) > web.share(strand.from) { strand.to } else { strand.from }
    <path
      class="strand good-{busier.name}"
      d="M{from.text()} L{to.text()}"
      stroke-width={1.0 + 1.5 * F64(strand.swaps)}
    />
  }

  for good in Good.all {
    radius = 15.0 + 0.3 * F64(web.share(good))
    <Pickable
      class="node good-{good.name}"
      subject={:good(good)}
      at={@places[Int(good)]}
      label="{news.capitalized(good.many)} are in {web.share(good)}% of recent swaps"
    >
      <circle class="halo" r={radius + 6.0}/>
      if money == good {
        <circle class="glow" r={radius + 26.0}/>
        <circle class="rays" r={radius + 13.0} pathLength="48"/>
      }
      <Disc good={good} radius={radius}/>
    </Pickable>
  }
}

view Berth(alien: Alien) {
  <Pickable
    class="berth"
    subject={:species(alien.species)}
    at={layout.berth(alien.species)}
    label={news.introduction(alien)}
  >
    <circle class="halo" r="55"/>
    <circle class="dock" r="47"/>
    if alien.memory.trusted() is some(good) {
      <circle class="faith good-{good.name}" r="47"/>
      <g transform="translate(38 -36)"><Disc good={good} radius={16.0}/></g>
    }
    <g transform="translate(0 -3)"><Creature species={alien.species}/></g>
    <g transform="translate(0 50)">
      <rect class="plate" x="-46" y="-14" width="92" height="28" rx="14"/>
      <text x="-11" y="6">{alien.species.title}</text>
      <g class="need" class.met={not alien.needs(alien.need)} transform="translate(32 0)">
        <Disc good={alien.need} radius={12.0}/>
      </g>
    </g>
  </Pickable>
}

view Mooring(backed: Good) {
  <g
    class="mooring"
    transform="translate({layout.mooring.text()})"
    role="img"
    aria-label="The rival backs {backed.many}"
    data-tip="The rival backs {backed.many}"
  >
    <rect class="dock" x="-44" y="-44" width="88" height="88" rx="16"/>
    <g transform="translate(0 -3)"><RivalCreature/></g>
    <g transform="translate(0 50)">
      <rect class="plate" x="-46" y="-14" width="92" height="28" rx="14"/>
      <text x="-11" y="6">"Rival"</text>
      <g transform="translate(32 0)"><Disc good={backed} radius={12.0}/></g>
    </g>
  </g>
}

// A part of the picture that works as a toggle button.
view Pickable(subject: picked.Subject, at: Point, label: Str, children: view(), ...g) {
  <g
    transform="translate({at.text()})"
    role="button"
    tabindex="0"
    aria-label={label}
    aria-pressed={picked.subject == subject}
    data-tip="{label}"
    on.click={picked.toggle(subject)}
    on.keydown.enter={picked.toggle(subject)}
    on.keydown.space.prevent={picked.toggle(subject)}
    ...
  >
    children()
  </g>
}

// The items fly between the traders, and a ripple marks each witness.
view Handover(exchange: Exchange) {
  swap = exchange.swap
  seller = layout.berth(swap.seller)
  dealer = if exchange.dealer == :rival { layout.mooring } else { layout.gangway }
  buyer = swap.buyer().map(layout.berth) else dealer

  <g class="handover good-{swap.paid.name}">
    for witness in exchange.witnesses {
      <circle class="ripple" cx={layout.berth(witness).x} cy={layout.berth(witness).y} r="47"/>
    }
    <Flight good={swap.paid} from={buyer} to={seller}/>
    for item in 0..swap.lot() {
      <Flight good={swap.bought} from={seller} to={buyer} turn={item}/>
    }
    if swap.sweetener() is some(good) {
      <Flight good={good} from={dealer} to={seller}/>
    }
  </g>
}

view Flight(good: Good, from: Point, to: Point, turn: Int = 0) {
  <g transform="translate({to.text()})">
    <g
      class="flight"
      style.translate="{from.x - to.x}px {from.y - to.y}px"
      style.animation-delay="{turn * 90}ms"
    >
      <Disc good={good} radius={19.0}/>
    </g>
  </g>
}
