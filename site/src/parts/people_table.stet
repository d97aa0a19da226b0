import avatar { Avatar }
import fields
import extra/data_table
import ../rules/notes { Standing }
import ../rules/passes { cost_of }
import ../rules/report { Report }
import ../rules/trend { Direction }
import ../state
import ../words { money }
import ./trend_badge { TrendBadge }

data Row {
  id: Int,
  name: Text,
  trend: Direction,
  standing: Standing?,
  // What the badges are sorted by. It's text, since a column of numbers is aligned to its end.
  badge: Text,
  days: Int,
  bought: Int,
  cheapest: Int,
  overspent: Int,
}

Row is fields.Fields

fn row_for(report: Report) -> Row {
  Row {
    id: report.id,
    name: report.person.name,
    trend: report.trend.direction,
    standing: report.standing,
    badge: if report.standing is some(noted) {
      "2.{Int(noted)}"
    } else {
      "1.{Int(report.trend.direction)}"
    },
    days: report.review.days.size,
    bought: cost_of(report.review.as_bought),
    cheapest: cost_of(report.review.cheapest),
    overspent: report.review.overspent(),
  }
}

pub view PeopleTable() {
  live rows = state.reports.map(row_for)
  live most = max(1, @rows.map(row => row.bought).max() else 0)
  live columns = [
    data_table.column("name", "Person"),
    data_table.column("badge", "Use"),
    data_table.column("days", "Days used"),
    data_table.column("bought", "As bought"),
    data_table.column("cheapest", "Cheapest"),
    data_table.column("overspent", "Overspent"),
    data_table.column("split", "Needed and overspent", cell_class: "wide-only", has_data: false),
  ]
  live table = data_table.table(@rows, row => "{row.id}", @columns, default_sort: "-overspent")

  <data_table.Table table={@table} label="People">
    view cell(row, field) {
      match field {
        "name" => <a class="who row-link" href="/people/{row.id}">
          <Avatar name={row.name} aria-hidden="true"/>
          {row.name}
        </a>
        "badge" => <TrendBadge direction={row.trend} standing={row.standing}/>
        "days" => "{row.days}"
        "bought" => "{money(row.bought)}"
        "cheapest" => "{money(row.cheapest)}"
        "overspent" => <strong class.overspent={row.overspent > 0}>{money(row.overspent)}</strong>
        else => <span class="split-bar">
          <i class="needed" style.width="{100 * row.cheapest / @most}%"></i>
          <i class="overspent-fill" style.width="{100 * row.overspent / @most}%"></i>
        </span>
      }
    }
  </data_table.Table>
  if @table.page_count > 1 { <data_table.Footer table={@table}/> }
}
