// Everyone in the port, richest first.
import fields
import extra/data_table
import ./creatures { Portrait }
import ./goods { Good }
import ./session
import ./tokens { Named }

// The player has a row too, and makes, needs and trusts nothing.
data Trader {
  name: Text,
  makes: Good? = none,
  needs: Good? = none,
  trusts: Good? = none,
  items: Int,
  fortune: Int,
}

pub Trader is fields.Fields

const columns = [
  data_table.column("name", "Trader"),
  data_table.column("fortune", "Fortune", numeric: true),
  data_table.column("makes", "Makes"),
  data_table.column("needs", "Needs"),
  data_table.column("trusts", "Trusts"),
  data_table.column("items", "Items", numeric: true),
]

live player = Trader {
  name: "You",
  items: session.port.cargo.total(),
  fortune: session.poll.fortune(session.port.cargo),
}

live aliens = session.port.aliens.map(alien => Trader {
  name: alien.species.title,
  makes: alien.species.makes,
  needs: alien.need,
  trusts: alien.memory.trusted(),
  items: alien.hold.total(),
  fortune: session.poll.fortune(alien.hold),
})

pub view Roster() {
  live table =
    data_table.table(@aliens + [@player], trader => trader.name, columns, default_sort: "-fortune")

  <h2>"Who's who"</h2>
  <data_table.Table table={@table} label="Who's who" cards={false} class="pin-first">
    view cell(trader, field) {
      match field {
        "name" => <Name trader={trader}/>
        "makes" => <GoodOrDash good={trader.makes}/>
        "needs" => <GoodOrDash good={trader.needs}/>
        "trusts" => <GoodOrDash good={trader.trusts}/>
        else => "{@table.cell_text(trader, field)}"
      }
    }
  </data_table.Table>
}

view Name(trader: Trader) {
  if trader.makes is some(good) {
    <span class="name"><Portrait species={good.maker()}/>{trader.name}</span>
  } else {
    <strong>{trader.name}</strong>
  }
}

view GoodOrDash(good: Good?) {
  if good is some(it) { <Named good={it}/> } else { "–" }
}
