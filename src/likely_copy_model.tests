// Compares drawn runs and releases with a plain model of likely copies, and looks for lost news.

import ./actions { Notice }
import ./entries { Report }
import ./history { History }
import ./records { Date, Record }
import ./sample_app { App, Faults, bounce }
import ./sample_records { hales, register }
import ./searches { Search }

// Two names agree if they have the same letters, or are the same once their variants are replaced.
table Name  | given: Str | surname: Str | letters: Str  | meaning: Str {
  william   | "William"  | "Hale"       | "williamhale" | "William/Hale"
  wm        | "Wm."      | "Hail"       | "wmhail"      | "William/Hale"
  split     | "Will"     | "iam Hale"   | "williamhale" | "Will/iam Hale"
  no_given  | ""         | "Wm Hail"    | "wmhail"      | "/Wm Hail"
  unmatched | "Wm"       | "Ward"       | "wmward"      | "William/Ward"
}

table When | written: Str {
  spring   | "1843-03-12"
  autumn   | "1843-09-01"
  march    | "1843-03"
  year     | "1843"
  absent   | ""
}

// Each letter stands for one part, or for its variant.
table Place | written: Str                 | parts: Str {
  church    | "St Mary, Whitby, Yorkshire" | "mwy"
  town      | "Whitby, Yorks"              | "wy"
  leeds     | "Leeds, Yorkshire"           | "ly"
  county    | "Yorkshire"                  | "y"
}

type Number = Int where 0 <= it <= 11
type Age = Int where 0 <= it <= 2
data Entry { id: Number, name: Name, when: When, place: Place, age: Age? }
type Trouble = bounced | not_saved
type Limit = Int where 1 <= it <= 3
type Count = Int where 0 <= it <= 2

data Day {
  found: List<Entry>,
  releases: List<Number>,
  trouble: Trouble?,
  is_off: Bool?,
  limit: Limit? = none,
  trouble_after: Count = 0,  // This many notices are delivered first.
}

fn Entry.record(self) -> Record {
  date: Date? = match @when {
    :spring => Date { year: 1843, month: 3, day: 12 }
    :autumn => Date { year: 1843, month: 9, day: 1 }
    :march => Date { year: 1843, month: 3 }
    :year => Date { year: 1843 }
    :absent => none
  }

  Record {
    ..register,
    id: "{@id}",
    given_names: @name.given,
    surname: @name.surname,
    date,
    place: @place.written,
    birth_year: @age.map(age => 1843 - age),
  }
}

fn Entry.has_details_of(self, other: Entry) -> Bool {
  @name.letters == other.name.letters and @when == other.when and @place == other.place
}

fn Entry.is_close_to(self, person: [Entry]) -> Bool {
  age = @age else return true
  person.any(known => known.age is some(other) and age - 1 <= other <= age + 1)
}

fn Entry.is_copy_of(self, person: [Entry]) -> Bool {
  @name != :no_given and @when != :absent and @is_close_to(person) and person.any(known => {
    (@name.letters == known.name.letters or @name.meaning == known.name.meaning)
      and known.when.written.starts_with(@when.written)
      and known.place.parts.ends_with(@place.parts)
  })
}

data Listing { entry: Entry, day: Int, report: Int }

// The rules, applied one record at a time. Each person is a report and its repeats.
type Model {
  people: List<List<Entry>> = [],
  unsent: List<Entry> = [],
  listed: List<Listing> = [],
  released: List<Number> = [],
}

fn Model.by_id(self, entry: Entry) -> Int? {
  @people.find_where(person => person.any(known => known.id == entry.id))
}

fn Model.by_details(self, entry: Entry) -> Int? {
  @people.find_where(person => {
    person.any(known => known.has_details_of(entry))
      and (person.all(known => known.age is none) or entry.is_close_to(person))
  })
}

// A form is only a repeat if it has an id, details or a year that's new to its report.
fn Model.add_repeats(edit self, entries: [Entry]) {
  loop {
    for entry in entries {
      edit person = @people[@by_id(entry) else continue]
      has_new_age = entry.age is not none and person.all(known => known.age != entry.age)
      if has_new_age or not person.any(known => known.has_details_of(entry)) { person.push(entry) }
    }

    next = entries.first_where(entry => @by_id(entry) is none and @by_details(entry) is not none)
      else return
    @people[@by_details(next) else panic("it fits")].push(next)
  }
}

// Returns each entry of each notice, with the one that it may be a fuller copy of.
fn Model.run(edit self, day: Day, count: Int) -> List<List<(Entry, Entry?)>> {
  entries = day.found + @unsent
  @add_repeats(entries)

  var matches = day.found.filter(entry => entry.name != :unmatched)
  if day.is_off != true {
    matches.sort_by(entry => (-entry.when.written.size, -entry.place.parts.size, entry.age is none))
  }

  var proposed = copy self, told = List<(Entry, Entry?)>(), guesses = List<Listing>()
  for entry in matches {
    if proposed.by_id(entry) is not none { continue }
    guesses_about = day.is_off != true and not @released.has(entry.id)
    if guesses_about
        and proposed.people.find_where(person => entry.is_copy_of(person)) is some(report) {
      if guesses.all(guess => guess.entry.id != entry.id) {
        guesses.push(Listing { entry, day: count, report })
      }

      continue
    }

    vaguer = proposed.people
      .map(person => person[0])
      .filter(
        earlier => guesses_about and not @released.has(earlier.id) and earlier.is_copy_of([entry])
      )
    told.push((entry, vaguer.first()))
    proposed.people.push([entry])
    proposed.add_repeats(entries)
  }

  var notices = List<List<(Entry, Entry?)>>()
  for line in told {
    if notices.is_empty() or notices[notices.size - 1].size == day.limit { notices.push([]) }
    notices[notices.size - 1].push(line)
  }

  delivered =
    notices.first_items(if day.trouble is none { notices.size } else { day.trouble_after })
  @people = proposed.people[..@people.size + delivered.sum(notice => notice.size)]
  @unsent = day.found.filter(entry => proposed.by_id(entry) is not none) + @unsent

  for guess in guesses.filter(guess => guess.report < @people.size) {
    match @listed.find_where(listing => listing.entry.id == guess.entry.id) {
      some(at) => @listed[at] = Listing { ..guess, day: @listed[at].day }
      none => @listed.push(guess)
    }
  }

  @unsent = @unsent.filter(entry => @by_id(entry) is none)
  @listed = @listed.filter(listing => @by_id(listing.entry) is none)
  notices.first_items(delivered.size + if day.trouble is some(:bounced) { 1 } else { 0 })
}

fn Model.release(edit self, id: Number) -> Bool {
  at = @listed.find_where(listing => listing.entry.id == id) else return false
  @released.push(@listed.remove(at).entry.id)
  true
}

fn dawn(count: Int) -> Moment { Moment.epoch() + 24h * count }

fn Day.run(self, edit app: App, count: Int) -> List<Notice> {
  surnames: List<Text> = ["Hale", "iam Hale", "Wm Hail"]
  app.search = Search { ..hales, surnames, holds_back_copies: @is_off != true }
  app.limit = @limit
  app.now = dawn(count)
  faults = match @trouble {
    none => Faults {}
    some(:bounced) => Faults { ..bounce, delivered_first: @trouble_after }
    some(:not_saved) => Faults { saves_before_full: @trouble_after }
  }

  _ = app.run([:found(@found.map(entry => entry.record()))], faults)
  app.notices
}

fn release(edit app: App, id: Number) -> Bool {
  app.release(Record { ..register, id: "{id}" }) catch :not_listed { return false }
  true
}

test "notices, notes and the list agree with a plain model" (days: List<Day>) {
  var app = App {}, model = Model {}
  for count, day in days {
    told = day.run(edit app, count)
    expected = model.run(day, count)
    expect told.size == expected.size
    for at, notice in told {
      expect notice.reports.map(report => (report.record, report.fuller_copy_of))
        == expected[at].map(((entry, vaguer)) => (entry.record(), vaguer.map(it => it.record())))
    }

    for id in day.releases { expect release(edit app, id) == model.release(id) }

    expect app.history.likely_copies.map(held => (held.record, held.at, Int(held.report)))
      == model.listed.map(listing => (listing.entry.record(), dawn(listing.day), listing.report))
    expect History.from_json(app.history.to_json()) == app.history
  }
}

test "if I release whatever is listed, every match is in the log or is a repeat" (days: List<Day>) {
  var app = App {}
  for count, day in days { _ = day.run(edit app, count) }

  last = Day { found: days.flat_map(day => day.found), releases: [], trouble: none, is_off: false }
  _ = last.run(edit app, days.size)
  for id in 0..=11 { _ = release(edit app, id) }
  _ = last.run(edit app, days.size + 1)
  expect last.found.all(entry => entry.name == :unmatched or app.history.has_seen(entry.record()))
}

test "a record that's held back changes nothing that I'm told later" (days: List<Day>) {
  var app = App {}, without = App {}
  for count, day in days {
    told = day.run(edit app, count)

    // A copy may be listed only because a notice failed, so those runs are given everything.
    var rest = copy day
    if day.trouble is none {
      rest.found.retain(
        entry => app.history.likely_copies.all(held => held.record.id != "{entry.id}")
      )
    }

    expect rest.run(edit without, count) == told
    expect without.history.reports == app.history.reports
      and without.history.repeats == app.history.repeats
  }
}

fn reports_in(notices: [Notice]) -> List<Report> { notices.flat_map(notice => notice.reports) }

test "notices in parts tell me what one would have, and leave the same history" (days: List<Day>) {
  var app = App {}, whole = App {}
  for count, day in days {
    told = Day { ..day, trouble: none }.run(edit app, count)
    expect reports_in(told)
      == reports_in(Day { ..day, trouble: none, limit: none }.run(edit whole, count))
    expect told.map(notice => (Int(notice.number), Int(notice.total)))
      == List.filled_by(told.size, at => (at + 1, told.size))
    expect app.history.reports == whole.history.reports
      and app.history.repeats == whole.history.repeats
    expect app.history.likely_copies == whole.history.likely_copies
      and app.history.unsent == whole.history.unsent
  }
}

test "after a notice fails, the same answers tell me just the rest" (days: List<Day>) {
  var app = App {}, whole = App {}
  for count, day in days {
    var told = day.run(edit app, count)
    if day.trouble is some(:bounced) { told.truncate(day.trouble_after) }
    app.history = History.from_json(app.history.to_json())
    told += Day { ..day, trouble: none }.run(edit app, count)

    expect reports_in(told)
      == reports_in(Day { ..day, trouble: none, limit: none }.run(edit whole, count))
    expect app.history.reports == whole.history.reports
      and app.history.repeats == whole.history.repeats
  }
}
