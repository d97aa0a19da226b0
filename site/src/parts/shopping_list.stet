// The passes that a card advises buying, by date.
import fields
import extra/data_table
import ../rules/passes { Pass }
import ../words { date, money }

data Row { place: Int, kind: Text, from: Int, price: Int }
Row is fields.Fields

fn rows_for(plan: [Pass]) -> List<Row> {
  by_date = plan.sorted_by(pass => pass.start)
  List.filled_by(by_date.size, place => {
    pass = by_date[place]
    Row { place, kind: pass.term.title, from: pass.start, price: pass.cost }
  })
}

pub view ShoppingList(plan: List<Pass>) {
  // A list can have hundreds of rows, so it isn't drawn until it's wanted.
  var was_opened = false

  <details class="shopping-list" on.toggle={@was_opened = true}>
    <summary>"What to buy, and when"</summary>
    if @was_opened { <Passes plan={plan}/> }
  </details>
}

view Passes(plan: List<Pass>) {
  live rows = rows_for(plan)
  live columns = [
    data_table.column("kind", "Pass", sortable: false),
    data_table.column("from", "First day", sortable: false),
    data_table.column("price", "Price", sortable: false),
  ]

  // They're all on one page, so that what's shown adds up to the card's figure.
  live query = data_table.Query { page_size: @rows.size }
  live table = data_table.table(@rows, row => "{row.place}", @columns, @query)

  <data_table.Table table={@table} label="Passes to buy" cards={false}>
    view cell(row, field) {
      match field {
        "kind" => "{row.kind}"
        "from" => "{date(row.from)}"
        else => "{money(row.price)}"
      }
    }
  </data_table.Table>
}
