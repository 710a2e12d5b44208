// Tests how years of birth tell namesakes apart, over whole runs.

import time { Year }
import ./history { History }
import ./records { Date, Id, Record }
import ./sample_app { App, Faults, bounce }
import ./searches { Search }

const new_app = App { search: Search { name: "Hales", surnames: ["Hale", "Hail"] } }

fn john(archive: Id, id: Id, birth_year: Year?, surname: Str = "Hale") -> Record {
  date = Date { year: 1851, month: 3, day: 30 }
  given_names = "John"
  Record { archive, id, event: :census, given_names, surname, date, place: "Whitby", birth_year }
}

const father = john("parish", "1", 1815)
const son = john("parish", "2", 1843)
const ageless = john("index", "5", none)

test "a father and his son are both reported, and each copy repeats the one that it fits" {
  var app = new_app
  expect app.news_in([father, son]) == [father, son]
  app.restart()

  copies = [john("county", "8", 1844, "HALE"), john("county", "9", 1814), ageless]
  expect app.news_in([father, son] + copies) == []
  expect app.history.repeats.map(repeat => (repeat.record, repeat.report))
    == [(copies[0], 1), (copies[1], 0), (ageless, 0)]

  cousin = john("county", "10", 1846)
  expect not app.history.has_seen(cousin) and app.news_in([cousin]) == [cousin]
}

test "a record without a year doesn't join two people" {
  var first = new_app, second = new_app
  expect first.news_in([ageless, father, son]) == [ageless, son]
  expect second.news_in([father, ageless, son]) == [father, son]
}

test "a corrected age isn't news, but its year is learned" {
  var app = new_app
  expect app.news_in([father]) == [father]
  expect app.news_in([john("parish", "1", 1835)]) == []
  app.restart()
  expect app.news_in([john("county", "8", 1835), john("county", "9", 1815)]) == []
}

test "a year that comes by a shared id is learned first" {
  var app = new_app
  expect app.news_in([ageless]) == [ageless]
  expect app.news_in([son, john("index", "5", 1815)]) == [son]
}

test "namesakes whose notice bounced are both reported at the next run" {
  var app = new_app
  expect app.news_in([father, ageless, son], bounce) == [father, son]
  expect app.news_in([father, ageless, son]) == [father, son]
}

test "a chain of close years is one record, in whatever order it comes" {
  var app = new_app
  found = [john("parish", "1", 1841), john("parish", "2", 1843), john("parish", "3", 1842)]
  expect app.news_in(found) == found[..1]
}

test "a long chain of close years is one record, and as many years further apart are namesakes" {
  step = each(1, 2)
  var app = new_app
  found = List.filled_by(1_000, at => john("parish", "{at}", (1_000 - at) % 1_000 * step))
  expect app.news_in(found) == if step == 1 { found[..1] } else { found[..] }
}

test "a record without a year that gains one under its id brings that year to its report" {
  var app = new_app
  expect app.news_in([father, ageless]) == [father]
  expect app.news_in([son, john("index", "5", 1843)]) == []
}

test "a son who's respelled as his father is isn't reported again under that spelling" {
  var app = new_app
  expect app.news_in([father, john("parish", "2", 1843, "Hail")]).size == 2
  expect app.news_in([son]) == []
  if each(false, true) { app.restart() }
  expect app.news_in([john("county", "8", 1843)]) == []
}

test "the date of a baptism isn't taken for a year of birth" {
  var app = new_app
  undated = Record { ..ageless, event: :baptism }
  expect app.news_in([undated, Record { ..father, event: :baptism }]) == [undated]
}

test "a history that has the son as a repeat still opens, and he stays one" {
  saved = """
    \{"reports": [\{"at": "1970-01-01T00:00:00.000Z", "reasons": [\{"surname": "Hale"\}],
      "is_confirmed": true, "record": \{"archive": "parish", "id": "1", "birth_year": 1815,
        "event": "census", "given_names": "John", "surname": "Hale", "place": "Whitby",
        "date": \{"year": 1851, "month": 3, "day": 30\}, "link": ""\}\}],
    "repeats": [\{"at": "1970-01-01T00:00:00.000Z", "report": 0, "recognized_by": "same_details",
      "record": \{"archive": "parish", "id": "2", "birth_year": 1843,
        "event": "census", "given_names": "John", "surname": "Hale", "place": "Whitby",
        "date": \{"year": 1851, "month": 3, "day": 30\}, "link": ""\}\}],
    "unsent": [], "answered_at": "1970-01-01T00:00:00.000Z", "revision": "1970-01-01T00:00:00.000Z"\}
    """

  var app = App { ..new_app, history: History.from_json(saved) }
  expect app.history.repeats.map(repeat => (repeat.record, repeat.report)) == [(son, 0)]
  expect app.news_in([father, son, john("county", "8", 1844)]) == []
  expect app.history.repeats.map(repeat => repeat.report) == [0, 0]
}

// With so few of each, generated records often share an id or a spelling, or have close years.
type Number = Int where 0 <= it <= 5
type Spelling = hale | hail | ward  // The search leaves out the last.
data Entry { id: Number, spelling: Spelling, age: Number? }
data Day { found: List<Entry>, bounces: Bool, restarts: Bool }

fn Entry.record(self) -> Record {
  john("parish", "{@id}", @age.map(age => 1851 - age), @spelling.name)
}

// The rules for repeats, applied one record at a time. Each person is a report and its repeats.
type Model { people: List<List<Entry>> = [], unsent: List<Entry> = [] }

fn Model.by_id(self, entry: Entry) -> Int? {
  @people.find_where(person => person.any(known => known.id == entry.id))
}

fn Model.by_details(self, entry: Entry) -> Int? {
  @people.find_where(person => {
    ages = person.filter_map(known => known.age)
    fits = if entry.age is some(age) {
      ages.is_empty() or ages.any(known => age - 1 <= known <= age + 1)
    } else {
      true
    }

    fits and person.any(known => known.spelling == entry.spelling)
  })
}

fn Model.add_repeats(edit self, entries: [Entry]) {
  loop {
    for entry in entries {
      if @by_id(entry) is some(at) { @people[at].push_unique(entry) }
    }

    next = entries.first_where(entry => @by_id(entry) is none and @by_details(entry) is not none)
      else return
    @people[@by_details(next) else panic("it fits")].push(next)
  }
}

fn Model.run(edit self, day: Day) -> List<Entry> {
  entries = day.found + @unsent
  @add_repeats(entries)

  var proposed = copy self, told = List<Entry>()
  for entry in day.found {
    if entry.spelling is :ward or proposed.by_id(entry) is not none { continue }
    told.push(entry)
    proposed.people.push([entry])
    proposed.add_repeats(entries)
  }

  if day.bounces {
    @unsent = day.found.filter(entry => proposed.by_id(entry) is not none) + @unsent
  } else {
    @people = proposed.people
  }

  @unsent = @unsent.filter(entry => @by_id(entry) is none)
  told
}

fn Day.run(self, edit app: App, found: [Record]) -> List<Record> {
  told = app.news_in(found, if @bounces { bounce } else { Faults {} })
  if @restarts { app.restart() }
  told
}

test "reports, repeats and the seen set agree with a plain model" (days: List<Day>, probe: Entry) {
  var app = new_app, model = Model {}
  for day in days {
    told = day.run(edit app, day.found.map(entry => entry.record()))
    expect told == model.run(day).map(entry => entry.record())
    for repeat in app.history.repeats {
      expect model.people[repeat.report].any(entry => entry.record() == repeat.record)
    }

    expect Set.of(app.history.unsent.map(kept => kept.record))
      == Set.of(model.unsent.map(entry => entry.record()))

    is_seen = model.by_id(probe) is not none or model.by_details(probe) is not none
    expect app.history.has_seen(probe.record()) == is_seen
    expect History.from_json(app.history.to_json()) == app.history
  }
}

test "without a shared id, only a chain of close years makes namesakes one record" (
  days: List<Day>,
) {
  var app = new_app
  for count, day in days {
    var found = List<Record>()
    for at, entry in day.found { found.push(Record { ..entry.record(), id: "{count}-{at}" }) }
    _ = day.run(edit app, found)
  }

  for at, report in app.history.reports {
    repeats = app.history.repeats.filter(repeat => repeat.report == at).map(repeat => repeat.record)
    years = (repeats + [report.record]).filter_map(record => record.birth_year).sorted()
    for k in 1..years.size { expect years[k] - years[k - 1] <= 1 }
  }
}

test "once a record is told, no copy is new under any spelling and year that it's since had" (
  days: List<Day>,
) {
  var app = new_app, forms = List<Record>()
  for day in days {
    found = day.found.map(entry => entry.record())
    _ = day.run(edit app, found)
    forms.append(
      found.filter(form => app.history.reports.any(report => report.record.id == form.id))
    )
  }

  for form in forms {
    for other in forms.filter(other => other.id == form.id) {
      expect app.history.has_seen(john("county", "9", other.birth_year, form.surname))
    }
  }
}
