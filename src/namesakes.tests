// Tests how years of birth tell namesakes apart, over whole runs.

import time { Year }
import ./history { History }
import ./records { Date, Id, Record }
import ./reporting { Delivery, report_news }
import ./searches { Search }

const hales = Search { name: "Hales", surnames: ["Hale", "Hail"] }

fn john(archive: Id, id: Id, birth_year: Year?, surname: Str = "Hale") -> Record {
  date = Date { year: 1851, month: 3, day: 30 }
  given_names = "John"
  Record { archive, id, event: :census, given_names, surname, date, place: "Whitby", birth_year }
}

const father = john("parish", "1", 1815)
const son = john("parish", "2", 1843)
const ageless = john("index", "5", none)

// Returns the records of the run's notice.
fn run(edit history: History, found: [Record], delivery: Delivery = :delivered) -> List<Record> {
  var told = List<Record>()
  _ = report_news(
    edit history,
    hales,
    [:found(found)],
    Moment.epoch(),
    _ => :saved,
    notice => {
      told = notice.reports.map(report => report.record)
      delivery
    },
  )

  told
}

fn restart(edit history: History) { history = History.from_json(history.to_json()) }

test "a father and his son are both reported, and each copy repeats the one that it fits" {
  var history = History()
  expect run(edit history, [father, son]) == [father, son]
  restart(edit history)

  copies = [john("county", "8", 1844, "HALE"), john("county", "9", 1814), ageless]
  expect run(edit history, [father, son] + copies) == []
  expect history.repeats.map(repeat => (repeat.record, repeat.report))
    == [(copies[0], 1), (copies[1], 0), (ageless, 0)]

  cousin = john("county", "10", 1846)
  expect not history.has_seen(cousin) and run(edit history, [cousin]) == [cousin]
}

test "a record without a year doesn't join two people" {
  var first = History(), second = History()
  expect run(edit first, [ageless, father, son]) == [ageless, son]
  expect run(edit second, [father, ageless, son]) == [father, son]
}

test "a corrected age isn't news, but its year is learned" {
  var history = History()
  expect run(edit history, [father]) == [father]
  expect run(edit history, [john("parish", "1", 1835)]) == []
  restart(edit history)
  expect run(edit history, [john("county", "8", 1835), john("county", "9", 1815)]) == []
}

test "a year that comes by a shared id is learned first" {
  var history = History()
  expect run(edit history, [ageless]) == [ageless]
  expect run(edit history, [son, john("index", "5", 1815)]) == [son]
}

test "namesakes whose notice bounced are both reported at the next run" {
  var history = History()
  expect run(edit history, [father, ageless, son], :not_delivered("bounced")) == [father, son]
  expect run(edit history, [father, ageless, son]) == [father, son]
}

test "a chain of close years is one record, in whatever order it's listed" {
  var history = History()
  found = [john("parish", "1", 1841), john("parish", "2", 1843), john("parish", "3", 1842)]
  expect run(edit history, found) == found[..1]
}

test "a son who's respelled as his father is isn't reported again under that spelling" {
  var history = History()
  expect run(edit history, [father, john("parish", "2", 1843, "Hail")]).size == 2
  expect run(edit history, [son]) == []
  if each(false, true) { restart(edit history) }
  expect run(edit history, [john("county", "8", 1843)]) == []
}

test "the date of a baptism isn't taken for a year of birth" {
  var history = History()
  undated = Record { ..ageless, event: :baptism }
  expect run(edit history, [undated, Record { ..father, event: :baptism }]) == [undated]
}

test "a history that listed the son as a repeat still opens, and he stays one" {
  at = `"1970-01-01T00:00:00.000Z"`
  census = `"event":"census","given_names":"John","surname":"Hale","place":"Whitby","link":"",`
    + `"date":{"year":1851,"month":3,"day":30}`
  saved = `{"reports":[{"record":{"archive":"parish","id":"1","birth_year":1815,`
    + census
    + `},"at":`
    + at
    + `,"reasons":[{"surname":"Hale"}],"is_confirmed":true}],`
    + `"repeats":[{"record":{"archive":"parish","id":"2","birth_year":1843,`
    + census
    + `},"at":`
    + at
    + `,"report":0,"recognized_by":"same_details"}],`
    + `"unsent":[],"answered_at":`
    + at
    + `,"revision":`
    + at
    + "\}"

  var history = History.from_json(saved)
  expect history.repeats.map(repeat => (repeat.record, repeat.report)) == [(son, 0)]
  expect run(edit history, [father, son, john("county", "8", 1844)]) == []
  expect history.repeats.map(repeat => repeat.report) == [0, 0]
}
