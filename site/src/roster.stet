// Everyone in the port, richest first.
import fields
import extra/data_table
import ./creatures { Portrait, RivalPortrait }
import ./goods { Good }
import ./news
import ./session
import ./stock { Stock }
import ./tokens { Named }

// The player and the rival have rows too, and make, need and trust nothing.
data Trader {
  name: Text,
  makes: Good? = none,
  needs: Good? = none,
  trusts: Good? = none,
  items: Int,
  fortune: Int,
  // How many it holds of the good that's counted.
  count: Int,
}

pub Trader is fields.Fields

const rivals_name = "The rival"

live counted = session.poll.money() else session.player.backed

live columns = [
  data_table.column("name", "Trader"),
  data_table.column("fortune", "Fortune", numeric: true),
  data_table.column("count", news.capitalized(@counted.many), numeric: true),
  data_table.column("makes", "Makes"),
  data_table.column("needs", "Needs"),
  data_table.column("trusts", "Trusts"),
  data_table.column("items", "Items", numeric: true),
]

fn row_for(name: Str, stock: Stock) -> Trader {
  Trader {
    name,
    items: stock.total(),
    fortune: session.poll.fortune(stock),
    count: stock.count(@counted),
  }
}

live player = row_for("You", session.port.cargo_of(:player))

live rivals: List<Trader> = if session.rival is none {
  []
} else {
  [row_for(rivals_name, session.port.cargo_of(:rival))]
}

live aliens = session.port.aliens.map(alien => Trader {
  ..row_for(alien.species.title, alien.hold),
  makes: alien.species.makes,
  needs: alien.need,
  trusts: alien.memory.trusted(),
})

pub view Roster() {
  live table = data_table.table(
    @aliens + [@player] + @rivals,
    trader => trader.name,
    @columns,
    default_sort: "-fortune",
  )

  <h2>"Who's who"</h2>
  <data_table.Table table={@table} label="Who's who" cards={false} class="pin-first">
    view cell(trader, field) {
      match field {
        "name" => <Name trader={trader}/>
        "makes" => <GoodOrDash good={trader.makes}/>
        "needs" => <GoodOrDash good={trader.needs}/>
        "trusts" => <GoodOrDash good={trader.trusts}/>
        else => "{@table.cell_text(trader, field)}"
      }
    }
  </data_table.Table>
}

view Name(trader: Trader) {
  if trader.makes is some(good) {
    <span class="name"><Portrait species={good.maker()}/>{trader.name}</span>
  } else if trader.name == rivals_name {
    <span class="name rivals"><RivalPortrait/>{trader.name}</span>
  } else {
    <strong>{trader.name}</strong>
  }
}

view GoodOrDash(good: Good?) {
  if good is some(it) { <Named good={it}/> } else { "–" }
}
