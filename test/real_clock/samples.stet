// Records and actions for the checks here.

import genwatch { Date, Delivery, Query, Record, Search, Watch }
import tasks

const census_day = Date { year: 1881, month: 4, day: 3 }

// Returns namesakes in one census, which take seconds to tell from likely copies.
pub fn smiths(count: Size) -> List<Record> {
  List.filled_by(count, at => Record {
    archive: "census",
    id: "{at}",
    event: :census,
    given_names: "John",
    surname: "Smith",
    date: census_day,
    place: "Parish {at}, Yorkshire",
    birth_year: 1810 + at % 70,
  })
}

// Returns the baptisms of different people.
pub fn baptisms(count: Size, surname: Str) -> List<Record> {
  List.filled_by(count, at => Record {
    archive: "parish",
    id: "{at}",
    event: :baptism,
    given_names: "Child {at}",
    surname,
    date: Date { year: 1843, month: 3, day: 12 },
    place: "Whitby, Yorkshire",
  })
}

// Waits twice, as for a connection and then a reply. Returns false if either is cut short.
pub fn wait_twice(total: Duration) -> Bool {
  tasks.sleep(total / 2) is :woke and tasks.sleep(total / 2) is :woke
}

pub fn mail(time: Duration) -> Delivery {
  if wait_twice(time) { :delivered } else { :unknown("timed out") }
}

pub fn slow(time: Duration, take found: List<Record>) -> Query {
  _ => if wait_twice(time) { :found(found) } else { :timed_out }
}

// Returns a watch that's always due, and whose mailer and store answer at once.
pub fn watch(take search: Search, take query: Query) -> Watch {
  Watch { search, interval: 1us, queries: [query], notify: _ => :delivered, save: _ => :saved }
}

pub fn check(is_right: Bool, found: Str) {
  if not is_right {
    Log.line("wrong: {found}")
    panic("a check failed")
  }
}
