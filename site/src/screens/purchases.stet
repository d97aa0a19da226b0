// The purchaser's ledger.
import fields
import icons { Icon }
import time
import extra/data_table
import ../parts/person_dialog { AddPersonButton }
import ../parts/layout { Layout }
import ../parts/purchase_dialog { PurchaseDialog }
import ../rules/calendar { date_of }
import ../rules/people { Person }
import ../rules/purchases { Committed, Purchase }
import ../state
import ../words { date, money }

type Status = renewing | ending | over

data Row {
  id: Int,
  name: Text,
  kind: Text,
  from: time.Date,
  until: time.Date,
  price: Int,
  total: Int,
  status: Status,
}

Row is fields.Fields

fn row_for(person: Person, purchase: Purchase) -> Row {
  Committed { cost, last_day } = purchase.committed_on(state.today)
  Row {
    id: purchase.id,
    name: person.name,
    kind: purchase.term.title,
    from: date_of(purchase.start),
    until: date_of(last_day),
    price: purchase.price,
    total: cost,
    status: if purchase.is_renewing() {
      :renewing
    } else if last_day >= state.today {
      :ending
    } else {
      :over
    },
  }
}

// What the open form is about.
data Form { owner: Int, shown: Purchase? }

view Purchases() at "/purchases" in Layout {
  var open: Form? = none
  live rows = state.log.people.flat_map(person => person.purchases.map(it => row_for(person, it)))
  live columns = [
    data_table.column("name", "Person", filter: true),
    data_table.column("kind", "Kind", filter: true),
    data_table.column("from", "From"),
    data_table.column("until", "Committed until"),
    data_table.column("price", "Price", searchable: false),
    data_table.column("total", "Total", searchable: false),
    data_table.column("status", "Status"),
    data_table.actions_column("Edit"),
  ]
  live table = data_table.table(@rows, row => "{row.id}", @columns, default_sort: "-until")

  fn correct(id: Int) {
    for person in state.log.people {
      purchase = person.purchases.first_where(it => it.id == id) else continue
      @open = Form { owner: person.id, shown: purchase }
    }
  }

  <title>"Purchases · Seat Log"</title>
  <header>
    <hgroup>
      <h1>"What was bought"</h1>
      <p>"Log a subscription once, and its renewals are counted for you."</p>
    </hgroup>
    if state.log.people.first() is some(person) {
      <button class="primary" on.click={@open = Form { owner: person.id, shown: none }}>
        <Icon name={icons.plus}/>"Log a purchase"
      </button>
    } else {
      <AddPersonButton is_primary={true}/>
    }
  </header>
  <data_table.DataTable table={@table} label="Purchases" empty="Nothing has been bought yet.">
    view cell(row, field) {
      match field {
        "from" => "{date(row.from.day_number())}"
        "until" => "{date(row.until.day_number())}"
        "price" => "{money(row.price)}"
        "total" => "{money(row.total)}"
        "status" => <StatusBadge status={row.status}/>
        "actions" => <button
          class="ghost icon small"
          aria-label="Edit {row.name}'s purchase of {date(row.from.day_number())}"
          on.click={correct(row.id)}
        >
          <Icon name={icons.pencil}/>
        </button>
        else => "{@table.cell_text(row, field)}"
      }
    }
  </data_table.DataTable>
  if @open is some(form) {
    <PurchaseDialog key={form} owner={form.owner} shown={form.shown} on.close={@open = none}/>
  }
}

view StatusBadge(status: Status) {
  match status {
    :renewing => <span class="badge primary">"Renewing"</span>
    :ending => <span class="badge">"Ending"</span>
    :over => <span class="muted">"Over"</span>
  }
}
