// The hindsight plan, a pass to a row.
import fields
import extra/data_table
import ../rules/hindsight { Review }
import ../words { date, money }

data Row { place: Int, kind: Text, from: Int, days: Int, cost: Int, is_kept: Bool }
Row is fields.Fields

fn rows_for(review: Review) -> List<Row> {
  List.filled_by(review.cheapest.size, place => {
    pass = review.cheapest[place]
    Row {
      place,
      kind: pass.term.title,
      from: pass.start,
      days: review.days.count(day => pass.covers(day)),
      cost: pass.cost,
      is_kept: review.spent.has(pass),
    }
  })
}

pub view PlanTable(review: Review) {
  live rows = rows_for(review)
  live columns = [
    data_table.column("kind", "Pass"),
    data_table.column("from", "From"),
    data_table.column("days", "Days"),
    data_table.column("cost", "Cost"),
  ]
  live table = data_table.table(@rows, row => "{row.place}", @columns, default_sort: "from")

  <data_table.Table
    table={@table}
    label="Cheapest purchases"
    cards={false}
    empty="No days are ticked, so nothing was needed."
  >
    view cell(row, field) {
      match field {
        "kind" => {
          "{row.kind} "
          if row.is_kept { <span class="badge kept wide-only">"As bought"</span> }
        }
        "from" => "{date(row.from)}"
        "days" => "{row.days}"
        else => "{money(row.cost)}"
      }
    }
  </data_table.Table>
  if @table.page_count > 1 { <data_table.Footer table={@table}/> }
}
