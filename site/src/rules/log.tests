import ./helpers { away, bought, leaving, on, outline, prices, project, renewing }
import ./report { decisions_in, reports_for }

// Ann's id is 1, Bo's is 2, and Ann's subscription's is 3.
fn ann_and_bo() -> Log {
  var log = Log { program: "Draftline", currency: :usd, prices }
  log.add_person("Ann", on("2027-01-04"))
  log.add_person("Bo", on("2027-01-04"))
  log.add_purchase(1, renewing(:month, "2027-01-04"))
  log
}

test "ticking twice is the same as once, and is only for that person" {
  var log = ann_and_bo()
  log.set_used(2, [on("2027-01-05"), on("2027-01-06")], true)
  log.set_used(2, [on("2027-01-05")], true)
  log.set_used(2, [on("2027-01-06"), on("2027-01-07")], false)
  expect log.people.map(person => person.used_days()) == [[], [on("2027-01-05")]]
}

const subscription = Holding {
  owner: 1,
  purchase: Purchase { ..renewing(:month, "2027-01-04"), id: 3 },
}

test "a corrected purchase can move to someone else" {
  var log = ann_and_bo()
  yearly = Purchase { ..bought(:year, "2027-01-04"), id: 3 }
  log.correct_purchase(subscription, Holding { owner: 2, purchase: yearly })
  expect log.people.map(person => person.purchases) == [[], [yearly]]
}

test "a change to something that has gone loses nothing and brings nothing back" {
  var log = ann_and_bo()
  log.correct_purchase(subscription, Holding { ..subscription, owner: 9 })
  gone = Holding { owner: 1, purchase: Purchase { ..bought(:year, "2027-01-04"), id: 9 } }
  expect log.correct_purchase(gone, gone) fails :gone
  log.set_used(9, [on("2027-01-05")], true)
  log.add_purchase(9, bought(:year, "2027-01-04"))
  log.add_day_passes(9, [on("2027-01-05")], on("2027-01-10"))
  expect log == ann_and_bo()
}

test "canceling ends a subscription after its committed terms" {
  var log = ann_and_bo()
  log.cancel_purchase(3, on("2027-02-10"))
  expect outline(log.people[0].paid_passes(on("2028-01-01")))
    == ["month 2027-01-04", "month 2027-02-04"]
}

test "day passes are only logged for days that need one, and only once" {
  var log = ann_and_bo()
  log.set_used(1, [on("2027-01-02"), on("2027-01-05")], true)
  days: List<LogDay> = [on("2027-01-01"), on("2027-01-02"), on("2027-01-05")]
  log.add_day_passes(1, days, on("2027-01-10"))
  log.add_day_passes(1, days, on("2027-01-10"))
  expect outline(log.people[0].paid_passes(on("2027-01-10")))
    == ["month 2027-01-04", "day 2027-01-02"]
}

test "a log reads back, unless an id is repeated" {
  var log = ann_and_bo()
  log.set_used(1, [on("2027-01-05")], true)
  text = json.encode(log)
  expect Log.read(text) == log
  expect Log.read(text.replace(`"id":2`, `"id":1`)) is none
}

test "a backup with an id or a value that's out of range is refused" {
  (sound, damaged) = each(
    (`"id":1`, `"id":0`),
    (`"id":3`, `"id":2`),
    (`"next_id":4`, `"next_id":3`),
    (`"price":30000`, `"price":-1`),
    (`"term":"month"`, `"term":"day"`),
    (`"since":20822`, `"since":47482`),
  )
  text = json.encode(ann_and_bo())
  expect text.contains(sound) and Log.read(text.replace(sound, damaged)) is none
}

test "a log from before there were notes opens with none" {
  old_text =
    `{"program":"Draftline","currency":"usd","prices":{"day":4000,"month":30000,"year":240000},`
      + `"people":[{"id":1,"name":"Ann","since":20822,"days":[20823],"purchases":[]}],"next_id":2}`
  expect Log.read(old_text)?.people.map(it => (it.days.size, it.notes.size)) == [(1, 0)]
}

test "a backup with a note that no form would take is refused" {
  var log = ann_and_bo()
  log.save_note(1, none, away("2027-03-10", "2027-03-10"))
  log.save_note(1, none, project("2027-04-01", "2027-04-02", [3]))
  log.save_note(1, none, leaving("2027-06-16"))
  (sound, damaged) = each(
    (`"last":20887`, `"last":20886`),
    (`"first":20887`, `"first":10956`),
    (`"last":20910`, `"last":47482`),
    (`,[3]]`, `,[]]`),
    (`,[3]]`, `,[8]]`),
    (`"leaving":20985`, `"leaving":47482`),
    (`"away":{"first":20887,"last":20887}`, `"leaving":20887`),
    (`"id":4`, `"id":3`),
    (`"id":6`, `"id":7`),
  )
  text = json.encode(log)
  expect Log.read(text) == log
  expect text.contains(sound) and Log.read(text.replace(sound, damaged)) is none
}

test "a person has one last working day, which can be corrected" {
  var log = ann_and_bo()
  log.save_note(1, none, leaving("2027-06-16"))
  log.save_note(1, none, away("2027-03-10", "2027-03-10"))
  [last_day, leave] = copy log.people[0].notes else panic("both were saved")
  expect log.save_note(1, none, leaving("2027-04-15")) fails :leaves_twice
  expect log.save_note(1, leave, leaving("2027-04-15")) fails :leaves_twice
  log.save_note(1, last_day, leaving("2027-04-15"))
  log.save_note(2, none, leaving("2027-06-16"))
  expect log.people.map(person => person.notes.map(note => note.says))
    == [[leave.says, leaving("2027-04-15")], [leaving("2027-06-16")]]
}

// If it didn't, the next visit would show the sample in place of the firm's own log.
test "a backup that's accepted can still be read after someone is added" {
  empty = Log { program: "Draftline", currency: :usd, prices, next_id: each(0, 1, 2) }
  var log = Log.read(json.encode(empty)) else {
    expect empty.next_id == 0
    return
  }

  log.add_person("Ann", on("2027-01-04"))
  expect Log.read(json.encode(log)) == log
}

// With so few ids and days, steps often meet. Some ids are for something that has gone.
type Id = Int where 1 <= it <= 6
type DaysAgo = Int where 0 <= it <= 3

type Step =
  | add_person
  | correct_person(Id, Name, LogDay)
  | remove_person(Id)
  | tick(Id, DaysAgo, Bool)
  | buy(Id, Purchase)
  | correct(owner: Id, form: u8, Purchase)
  | remove_purchase(Id)
  | cancel(Id)
  | add_day_passes(Id)
  | add_note(Id, Circumstance)
  | correct_note(form: u8, Circumstance)
  | remove_note(form: u8)

// The log as four flat lists.
data Model {
  people: List<(Int, Text, Int)> = [],
  ticks: List<(Int, Int)> = [],
  bought: List<(Int, Purchase)> = [],
  notes: List<(Int, Note)> = [],
  next_id: Int = 1,
}

const today: LogDay = on("2027-03-01")
const last_days: List<LogDay> = [today - 3, today - 2, today - 1, today]

fn Model.has_person(self, id: Int) -> Bool { @people.any(it => it.0 == id) }

fn Model.buy(edit self, owner: Int, purchase: Purchase) {
  if not @has_person(owner) { return }
  @bought.push((owner, Purchase { ..purchase, id: @next_id }))
  @next_id += 1
}

fn Model.save_note(edit self, owner: Int, shown: Note?, says: Circumstance) -> NoteRefusal? {
  if not @has_person(owner) { return :conflict(:gone) }
  id = shown?.id else @next_id
  now = @notes.first_where(it => it.1.id == id)?.1
  if now != shown {
    return :conflict(if now is none { :gone } else { :changed })
  }

  leaves = @notes.any(it => it.0 == owner and it.1.id != id and it.1.says is :leaving(_))
  if leaves and says is :leaving(_) { return :leaves_twice }
  @notes =
    (@notes.filter(it => it.1.id != id) + [(owner, Note { id, says })]).sorted_by(it => it.1.id)
  if shown is none { @next_id += 1 }
  none
}

fn save_in_both(edit log: Log, edit model: Model, owner: Int, shown: Note?, says: Circumstance) {
  var refusal: NoteRefusal? = none
  log.save_note(owner, shown, says) catch reason { refusal = reason }
  expect refusal == model.save_note(owner, shown, says)
}

// The forms have every purchase and note as it has ever been, since one may have been open from any
// time.
fn take_step(
  edit log: Log,
  edit model: Model,
  step: Step,
  forms: [(Int, Purchase)],
  note_forms: [(Int, Note)],
) {
  match step {
    :add_person => {
      log.add_person("New", today - 40)
      model.people.push((model.next_id, "New", today - 40))
      model.next_id += 1
    }
    :correct_person(id, name, since) => {
      log.correct_person(id, name, since)
      for edit it in model.people {
        if it.0 == id { it = (id, name, since) }
      }
    }
    :remove_person(id) => {
      log.remove_person(id)
      model.people.retain(it => it.0 != id)
      model.ticks.retain(it => it.0 != id)
      model.bought.retain(it => it.0 != id)
      model.notes.retain(it => it.0 != id)
    }
    :tick(id, ago, is_used) => {
      log.set_used(id, [today - ago], is_used)
      model.ticks.retain(it => it != (id, today - ago))
      if is_used and model.has_person(id) { model.ticks.push((id, today - ago)) }
    }
    :buy(owner, purchase) => {
      log.add_purchase(owner, purchase)
      model.buy(owner, purchase)
    }
    :correct(owner, form, purchase) => {
      shown = forms[form % forms.size]
      var refusal: Conflict? = none
      log.correct_purchase(
        Holding { owner: shown.0, purchase: shown.1 },
        Holding { owner, purchase },
      ) catch conflict {
        refusal = conflict
      }

      now = model.bought.first_where(it => it.1.id == shown.1.id)
      expect refusal
        == if now is none { some(:gone) } else if now != shown { some(:changed) } else { none }
      for edit it in model.bought {
        if it == shown and model.people.any(person => person.0 == owner) {
          it = (owner, Purchase { ..purchase, id: shown.1.id })
        }
      }
    }
    :remove_purchase(id) => {
      log.remove_purchase(id)
      model.bought.retain(it => it.1.id != id)
    }
    :cancel(id) => {
      log.cancel_purchase(id, today)
      for edit it in model.bought {
        if it.1.id == id { it.1.run = :fixed(it.1.committed_count(today)) }
      }
    }
    :add_day_passes(owner) => {
      log.add_day_passes(owner, last_days, today)
      for day in last_days {
        is_paid = model.bought.any(
          it => it.0 == owner and it.1.start <= day < it.1.start_of(it.1.committed_count(today))
        )
        if model.ticks.has((owner, day)) and not is_paid {
          model.buy(owner, Purchase { id: 0, term: :day, start: day, price: 40_00, run: :fixed(1) })
        }
      }
    }
    :add_note(owner, says) => save_in_both(edit log, edit model, owner, none, says)
    :correct_note(form, says) => {
      (owner, shown) = note_forms[form % note_forms.size]
      save_in_both(edit log, edit model, owner, shown, says)
    }
    :remove_note(form) => {
      (owner, shown) = note_forms[form % note_forms.size]
      log.remove_note(owner, shown.id)
      model.notes.retain(it => it.1.id != shown.id)
    }
  }
}

fn flattened(log: Log) -> Model {
  Model {
    people: log.people.map(it => (it.id, Text(it.name), Int(it.since))),
    ticks: log.people.flat_map(it => it.used_days().map(day => (it.id, Int(day)))),
    bought: log.people
      .flat_map(it => it.purchases.map(purchase => (it.id, purchase)))
      .sorted_by(it => it.1.id),
    notes: log.people.flat_map(it => it.notes.map(note => (it.id, note))).sorted_by(it => it.1.id),
    next_id: log.next_id,
  }
}

test "the log agrees with four plain lists, and always reads back" (steps: List<Step>) {
  var log = Log { program: "Draftline", currency: :usd, prices }, model = Model {}
  setup: List<Step> = [
    :add_person,
    :add_person,
    :buy(2, renewing(:month, "2027-01-04")),
    :buy(1, renewing(:year, "2027-02-28")),
    :tick(1, 2, true),
    :tick(1, 1, true),
    :add_note(1, leaving("2027-06-16")),
    :add_note(1, away("2027-02-01", "2027-02-05")),
  ]
  var forms = Set<(Int, Purchase)>(), note_forms = Set<(Int, Note)>()
  for step in setup + steps {
    take_step(edit log, edit model, step, forms.keys(), note_forms.keys())
    for it in model.notes { note_forms.add(it) }
    for it in model.bought { forms.add(it) }
    expect flattened(log) == Model { ..model, ticks: model.ticks.sorted() }
    expect Log.read(json.encode(log)) == log
  }

  // The page tells the cards of advice apart by these.
  ids = decisions_in(reports_for(log, today)).map(decision => decision.id)
  expect Set.of(ids).size == ids.size
}
