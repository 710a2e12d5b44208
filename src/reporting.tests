import ./sample_app { App, Faults, bounce, full_disk, names_in, no_reply }
import /genwatch { baptism, reindexed, respelled }

const ann = baptism("1", "Ann", "Hale")
const tom = baptism("2", "Tom", "Hale")

test "the archives that answer make one notice between them" {
  var app = App {}
  expect app.run([:found([ann]), :lost(:timed_out), :found([reindexed(ann, "9"), tom])])
    == :reported(2)
  expect app.run([:found([respelled(ann, "Hail"), tom])]) == :nothing_new
  expect app.inbox == ["Ann and Tom"] and app.disk == app.history
  expect app.history.reports.all(report => report.is_confirmed)
}

test "a run with no answer changes nothing" {
  var app = App {}
  expect app.run([:found([ann])]) == :reported(1)
  before = app
  expect app.run([:lost(:failed("closed")), :lost(:timed_out)]) == :no_answer
  expect app == App { ..before, saves: [], notices: [] }
}

test "a notice that wasn't delivered is sent at the next run" {
  var app = App {}
  expect app.run([:found([ann])], bounce) == :not_delivered("down")
  expect app.history.reports == [] and not app.history.has_seen(ann) and app.disk == app.history
  expect app.run([:found([ann, tom])]) == :reported(2) and app.inbox == ["Ann and Tom"]
}

test "a notice that may have been delivered is logged as unconfirmed, and isn't sent again" {
  var app = App {}
  expect app.run([:found([ann])], no_reply) == :unconfirmed("no reply")
  expect app.run([:found([ann, tom])]) == :reported(1) and app.inbox == ["Ann", "Tom"]
  expect app.disk.reports.map(report => report.is_confirmed) == [false, true]
}

test "nothing is sent until it has been saved" {
  var app = App {}
  expect app.run([:found([ann])], full_disk) == :not_saved("disk full") and app.inbox == []
  expect app.run([:found([ann])]) == :reported(1)
}

test "a restart doesn't repeat a notice whose confirmation wasn't saved" {
  var app = App {}
  expect app.run([:found([ann])], Faults { saves_before_full: 1 }) == :not_saved("disk full")
  app.restart()
  expect app.run([:found([ann])]) == :nothing_new and app.inbox == ["Ann"]
}

test "a correction is remembered even if that run's notice fails" {
  var app = App {}
  expect app.run([:found([ann])]) == :reported(1)
  corrected = respelled(ann, "Hail")
  expect app.run([:found([corrected, tom])], bounce) == :not_delivered("down")
  expect app.run([:found([reindexed(corrected, "9")])]) == :nothing_new
}

test "a record that's corrected while its notice is failing is still reported only once" {
  var app = App {}
  county_copy = Record { ..ann, archive: "county", id: "9" }
  _ = app.run([:found([ann]), :found([county_copy])], each(bounce, full_disk))
  expect app.run([:found([respelled(ann, "Hail")]), :found([county_copy])]) == :reported(1)
  expect app.history.reports.map(report => report.record.surname) == ["Hail"]
}

test "a failed notice's records are kept once each, until they've been reported" {
  var app = App {}
  for day in 0..3 {
    found = [Record { ..ann, link: "https://parish.example/1?day={day}" }, tom]
    _ = app.run([:found(found)], bounce)
  }

  expect app.disk.unsent.map(kept => kept.record.id) == ["1", "2"]
  expect app.run([:found([])]) == :nothing_new and app.disk.unsent.size == 2
  expect app.run([:found([ann])]) == :reported(1) and app.disk.unsent == [Sighting(tom)]
  expect app.run([:found([tom])]) == :reported(1) and app.disk.unsent == []
}

test "a report that was never sent stays unconfirmed if its withdrawal is lost in a restart" {
  var app = App {}
  expect app.run([:found([ann])], Faults { ..bounce, saves_before_full: 1 })
    == :not_saved("disk full")
  restarts = each(false, true)
  if restarts { app.restart() }
  expect app.run([:found([ann])]) == if restarts { :nothing_new } else { :reported(1) }
  expect app.disk.reports.map(report => report.is_confirmed) == [not restarts]
}

test "a long chain of corrections is followed in one run, in whatever order it comes" {
  var app = App {}
  expect app.run([:found([respelled(ann, "Hale 1")])]) == :reported(1)

  // Each record has the id of the one before it, or else its spelling.
  var chain =
    List.filled_by(20_000, at => baptism("{at / 2 + 1}", "Ann", "Hale {(at + 1) / 2 + 1}"))
  if each(false, true) { chain.reverse() }
  expect app.run([:found(chain)]) == :nothing_new and app.history.repeats.size == 19_999
}

// Each of three people keeps an id through respellings, and comes back in capitals under a new one.
type Person = ann | tom | eve
type Form = original | respelled | reindexed
type Mailing = delivered | bounced | arrived_unconfirmed | lost_unconfirmed
type Saves = Int where 0 <= it <= 2
data Step { found: List<(Person, Form)>, mailing: Mailing, saves: Saves, restarts: Bool }

fn record_of(person: Person, form: Form) -> Record {
  record = baptism(person.name, person.name, "Hale")
  match form {
    :original => record
    :respelled => respelled(record, "Hail")
    :reindexed => reindexed(record, "new {person.name}")
  }
}

test "over many runs, failures and restarts, each person is told of once or shown as unconfirmed" (
  steps: List<Step>,
) {
  var app = App {}, told = List<Text>(), in_doubt = Set<Text>()
  for step in steps {
    // Only the original ties the other two forms together, so it comes with a respelling.
    var found = step.found.map(((person, form)) => record_of(person, form))
    for (person, form) in step.found {
      if form is :respelled { found.push(record_of(person, :original)) }
    }

    delivery: Delivery = match step.mailing {
      :delivered => :delivered
      :bounced => :not_delivered("bounced")
      :arrived_unconfirmed | :lost_unconfirmed => :unknown("no reply")
    }

    _ = app.run([:lost(:timed_out), :found(found)], Faults {
      delivery,
      saves_before_full: step.saves,
    })

    if app.inbox.pop() is some(notice) {
      names = notice.split_text(" and ").map(name => copy name)
      if step.mailing is :lost_unconfirmed { in_doubt.extend(names) } else { told.extend(names) }
    }

    if step.mailing is :bounced and step.saves == 1 {
      in_doubt.extend(found.map(record => record.given_names))
    }

    if step.restarts { app.restart() }
  }

  // At last everything works, so only a notice whose fate was lost can be missing.
  _ = app.run([:found(Person.all.map(person => record_of(person, :original)))])
  for notice in app.inbox {
    told.extend(notice.split_text(" and ").map(name => copy name))
  }

  for person in Person.all {
    [report] = app.disk.reports.filter(report => report.record.given_names == person.name)
      else panic("{person.name} isn't in the log just once")
    times = told.count(name => name == person.name)
    expect times == 1 or (times == 0 and in_doubt.has(person.name) and not report.is_confirmed)
  }
}

// With so few ids and spellings, generated records often share one.
type Small = Int where 0 <= it <= 3
data Entry { id: Small, spelling: Small }
type Trouble = nothing | bounced | not_saved
data Day { found: List<Entry>, trouble: Trouble, restarts: Bool }

fn Entry.record(self) -> Record { baptism("{@id}", "Ann", "Hale {@spelling}") }

// Returns the entries that a chain of shared ids and spellings leads to from `start`.
fn tied_to(start: Entry, entries: Set<Entry>) -> Set<Entry> {
  var tied = Set.of([start])
  for _ in entries {
    for entry in entries {
      if tied.any(other => other.id == entry.id or other.spelling == entry.spelling) {
        _ = tied.add(entry)
      }
    }
  }

  tied
}

test "a match is reported just when no answers have tied it to a report, whatever notices failed" (
  days: List<Day>,
) {
  var app = App {}, ever_found = Set<Entry>(), told = List<Entry>()
  for day in days {
    ever_found.extend(day.found)
    if day.trouble is :nothing {
      for entry in day.found {
        if not tied_to(entry, ever_found).any(other => told.has(other)) { told.push(entry) }
      }
    }

    faults = match day.trouble {
      :nothing => Faults {}
      :bounced => bounce
      :not_saved => full_disk
    }

    _ = app.run([:found(day.found.map(entry => entry.record()))], faults)
    expect app.history.reports.map(report => report.record) == told.map(entry => entry.record())

    // A restart can't bring back what was never saved.
    if day.restarts and day.trouble is not :not_saved { app.restart() }
  }
}

test "each outcome is explained" {
  outcomes: List<Outcome> = [
    :nothing_new,
    :no_answer,
    :not_delivered("bounced"),
    :unconfirmed("late"),
    :not_saved("full"),
  ]
  expect outcomes.map(outcome => "{outcome}") == [
    "nothing new",
    "no archive answered",
    "the notice wasn't delivered: bounced",
    "the notice may not have arrived: late",
    "the history wasn't saved: full",
  ]
}

const five = ["Ann", "Tom", "Eve", "Sam", "Joe"].map(name => baptism(name, name, "Hale"))

fn confirmations(history: History) -> List<Bool> {
  history.reports.map(report => report.is_confirmed)
}

test "a notice that bounces ends the run, and only it and the later ones are tried again" {
  var app = App { limit: 2 }
  expect app.run([:found(five)], Faults { ..bounce, delivered_first: 1 }) == :not_delivered("down")
  expect app.notices.map(names_in) == ["Ann and Tom", "Eve and Sam"]
  expect confirmations(app.disk) == [true, true] and app.disk == app.history
  expect app.run([:found(five)]) == :reported(3) and app.inbox[1..] == ["Eve and Sam", "Joe"]
}

test "a notice that may have arrived ends the run, and only the later ones are tried again" {
  var app = App { limit: 2 }
  expect app.run([:found(five)], Faults { ..no_reply, delivered_first: 1 })
    == :unconfirmed("no reply")
  expect confirmations(app.disk) == [true, true, false, false] and app.disk == app.history
  expect app.run([:found(five)]) == :reported(1)
  expect app.inbox == ["Ann and Tom", "Eve and Sam", "Joe"]
}

test "a save that fails between notices withdraws the later ones, even if it landed" {
  var app = App { limit: 2 }
  unanswered_save = each(1..=3)
  expect app.run([:found(five)], Faults { unanswered_save }) == :not_saved("no reply")
  expect confirmations(app.disk) == List.filled(2 * (unanswered_save - 1), true)
    and app.disk == app.history
  _ = app.run([:found(five)])
  expect app.inbox == ["Ann and Tom", "Eve and Sam", "Joe"]
}

test "a crash leaves only the notice that's under way unconfirmed" {
  var app = App { limit: 2 }
  _ = app.run([:found(five)])
  expect app.saves[..app.notices.size].map(confirmations)
    == [[false, false], [true, true, false, false], [true, true, true, true, false]]
}

test "a record that's corrected while it waits for a later notice is still reported only once" {
  var app = App { limit: 2 }
  county_copy = Record { ..five[4], archive: "county" }
  _ = app.run([:found(five + [county_copy])], Faults { ..no_reply, delivered_first: 1 })
  app = App { disk: app.saves[each(0, 1)] }
  app.restart()
  expect app.run([:found([respelled(five[4], "Hail"), county_copy])]) == :reported(1)
}

type Limit = Int where 1 <= it <= 6
type Checks = Int where 0 <= it <= 10

test "whenever a stop is first seen, no notice follows it and the next run reports the rest" (
  limit: Limit?,
  checks_before_stop: Checks,
) {
  var app = App { limit }
  _ = app.run([:found(five)], Faults { checks_before_stop })

  told = app.sent().size
  expect app.notices.size <= checks_before_stop
  expect confirmations(app.disk) == List.filled(told, true) and app.disk == app.history
  app.limit = none
  expect app.run([:found(five)]) == if told == 5 { :nothing_new } else { :reported(5 - told) }
}

test "a stop that comes while the first notice's history is being built costs nothing" {
  var app = App { search: Search { name: "Hales" }, limit: 2 }
  outcome = app.run([:found(five)], Faults { checks_before_stop: 1 })
  expect "{outcome}" == "the notice wasn't delivered: the watcher was stopped"
  expect app.notices == [] and app.history.reports == [] and app.disk == app.history
  expect app.run([:found(five)]) == :reported(5)
}
