import ./records { Date }
import ./sample_app { App }
import ./searches { Years }
import /genwatch { baptism }

const anyone = Search { name: "anyone" }

// Returns the ids of the records that are reported.
fn History.take_in(edit self, records: [Record], search: Search = anyone) -> List<Text> {
  before = @reports.size
  results = Results(records, [])
  @follow_corrections(results, Moment.epoch())
  _ = @log_new_matches(search, results, Moment.epoch())
  @reports[before..].map(report => report.record.id)
}

test "the log says what was reported and why" {
  var history = History()
  hales = Search { name: "Hales", surnames: ["HALE"] }
  expect history.take_in([baptism("1", "Ann", "Hale"), baptism("2", "Ann", "Hall")], hales) == ["1"]
  expect "{history.reports[0]}"
    == "Ann Hale, baptism, 1843-03-12, St Mary, Whitby, Yorkshire "
      + "(parish 1): not seen before, surname matches HALE"
}

test "a record is followed through corrections and renumberings" {
  var history = App {}.having_reported(baptism("1", "Ann", "Smith")).history
  for (id, surname) in [("1", "Smyth"), ("2", "SMÝTH"), ("2", "Smythe"), ("3", "Smith")] {
    expect history.take_in([baptism(id, "Ann", surname)]) == []
  }

  expect history.repeats.map(repeat => (repeat.report, repeat.recognized_by))
    == [(0, :same_id), (0, :same_details), (0, :same_id), (0, :same_details)]
}

test "the same answer again adds nothing to the history" {
  var history = History()
  answer = [baptism("1", "Ann", "Smith"), baptism("2", "Ann", "Smith")]
  expect history.take_in(answer) == ["1"]
  before = history
  expect history.take_in(answer) == [] and history == before
}

test "another archive's copy isn't new, but its other records are, whatever their ids" {
  var history = App {}.having_reported(baptism("1", "Jan van", "Dyck")).history
  duplicate = Record { ..baptism("9", "Jan", "Van Dyck"), archive: "county" }
  brother = Record { ..baptism("1", "Piet", "Van Dyck"), archive: "county" }
  expect history.take_in([duplicate, brother]) == ["1"]
}

test "a renumbered record isn't new when it's retyped, or has another link or age" {
  var history = App {}.having_reported(baptism("1", "Ann", "Hale")).history
  ann = baptism("2", "Ann", "Hale")
  retyped = each(
    Record { ..ann, given_names: "ANN" },
    Record { ..ann, given_names: " Á nn." },
    Record { ..ann, surname: "HÄ LE" },
    Record { ..ann, given_names: "", surname: "Ann Hale" },
    Record { ..ann, place: "ST. MARY WHITBÝ,YORKSHIRE" },
    Record { ..ann, link: "https://parish.example/2" },
    Record { ..ann, birth_year: 1842 },
  )

  expect history.take_in([retyped]) == []
}

test "a record that keeps its id isn't new, whatever else is corrected" (corrected: Record) {
  var history = App {}.having_reported(baptism("1", "Ann", "Hale")).history
  expect history.take_in([Record { ..corrected, archive: "parish", id: "1" }]) == []
}

test "ids and archives are compared exactly" {
  ann = Record { ..baptism("a1-23", "Ann", "Hale"), archive: "york" }
  var history = App {}.having_reported(ann).history
  (archive, id) = each(
    ("york", "a12-3"),
    ("york", "a123"),
    ("york", "A1-23"),
    ("york", "a1-23 "),
    ("York", "a1-23"),
    ("yorka", "1-23"),
  )

  expect history.take_in([Record { ..baptism(id, "Tom", "Hale"), archive }]) == [id]
}

test "a different name, date, place or event is a different record" {
  var history = App {}.having_reported(baptism("1", "John", "Hale")).history
  john = baptism("2", "John", "Hale")
  other = each(
    Record { ..john, given_names: "Joan" },
    Record { ..john, given_names: "John Henry" },
    Record { ..john, surname: "Hall" },
    Record { ..john, date: Date { year: 1843, month: 3, day: 13 } },
    Record { ..john, date: Date { year: 1843, month: 4, day: 12 } },
    Record { ..john, date: Date { year: 1844, month: 3, day: 12 } },
    Record { ..john, date: Date { year: 1843, month: 3 } },
    Record { ..john, date: Date { year: 1843 } },
    Record { ..john, date: none },
    Record { ..john, place: "St Mary, Whitby, Ontario" },
    Record { ..john, place: "Leeds" },
    Record { ..john, event: :burial },
  )

  expect history.take_in([other]) == ["2"]
}

test "a corrected copy isn't new when it comes before the record that it corrects" {
  var history = App {}.having_reported(baptism("1", "Ann", "Smith")).history
  expect history.take_in([baptism("2", "Ann", "Smyth"), baptism("1", "Ann", "Smyth")]) == []
}

test "a record is followed while it's outside the search" {
  var history = App {}.having_reported(baptism("1", "Ann", "Smith")).history
  smiths = Search { name: "Smiths", surnames: ["Smith", "Smythe"] }
  for (id, surname) in [("1", "Snith"), ("2", "Snith"), ("2", "Smythe")] {
    expect history.take_in([baptism(id, "Ann", surname)], smiths) == []
  }
}

test "a record that a correction brings into the search is new" {
  var history = History()
  smiths = Search { name: "Smiths", surnames: ["Smith"] }
  expect history.take_in([baptism("1", "Ann", "Snith")], smiths) == []
  expect history.take_in([baptism("1", "Ann", "Smith")], smiths) == ["1"]
}

// With so few ids and spellings, generated records often share one.
type Small = Int where 0 <= it <= 3
data Sketch { is_county: Bool, id: Small, spelling: Small, is_shouted: Bool }

const spellings: List<Text> = ["Smith", "Smyth", "Smythe", "Snith"]

fn Sketch.record(self) -> Record {
  surname = if @is_shouted { spellings[@spelling].upper_ascii() } else { spellings[@spelling] }
  archive = if @is_county { "county" } else { "parish" }
  Record { ..baptism("{@id}", "Ann", surname), archive }
}

fn Sketch.resembles(self, other: Sketch) -> Bool {
  (@is_county, @id) == (other.is_county, other.id) or @spelling == other.spelling
}

fn add_lookalikes(edit known: List<Sketch>, answer: [Sketch]) {
  for _ in answer {
    for sketch in answer {
      if known.any(other => other.resembles(sketch)) { known.push_unique(sketch) }
    }
  }
}

test "the log agrees with a plain list of known records" (answers: List<List<Sketch>>) {
  search = Search { name: "all but Snith", surnames: spellings[..3] }
  var history = History(), known = List<Sketch>(), reported = List<Record>()
  for answer in answers {
    add_lookalikes(edit known, answer)
    for sketch in answer {
      if known.has(sketch) or sketch.spelling == 3 { continue }
      reported.push(sketch.record())
      known.push(sketch)
      add_lookalikes(edit known, answer)
    }

    _ = history.take_in(answer.map(sketch => sketch.record()), search)
    expect history.reports.map(report => report.record) == reported
  }
}

test "a history reads back with the same log and seen set" (answers: List<List<Sketch>>) {
  search = Search {
    name: "Smiths",
    surnames: spellings[..3],
    born: Years { first: 1840, last: 1849 },
  }

  var history = History()
  for answer in answers {
    _ = history.take_in(answer.map(sketch => sketch.record()), search)
  }

  expect History.from_json(history.to_json()) == history
}

test "a history from before unsent records were kept is still read" {
  history = App {}.having_reported(baptism("1", "Ann", "Smith")).history
  saved = history.to_json().replace(`"unsent":[],`, "")
  expect not saved.contains("unsent") and History.from_json(saved) == history
}

test "a damaged history is refused" {
  var history = App {}.having_reported(baptism("1", "Ann", "Smith")).history
  expect history.take_in([baptism("1", "Ann", "Smyth")]) == []
  saved = history.to_json()
  expect History.from_json(saved).has_seen(baptism("2", "Ann", "Smyth"))

  damaged = each("", "\{}", saved[..saved.size - 1], saved.replace(`"report":0`, `"report":1`))
  expect History.from_json(damaged) fails json.Error { .. }
}

test "a history is refused if any field's name is damaged, or is from a later version" {
  ann = Record { ..baptism("1", "Ann", "Smith"), birth_year: 1842 }
  var history = App {}.having_reported(ann).history
  expect history.take_in([baptism("1", "Ann", "Smyth")]) == []
  saved = history.to_json()
  for at in 0..saved.size {
    if saved[at..].starts_with(`":`) {
      expect History.from_json("{saved[..at]}x{saved[at..]}") fails json.Error { .. }
    }
  }
}

test "the revision rises even if the clock is set back, and is saved" {
  var history = History()
  history.note_answer(Moment.epoch() + 2h)
  before = history.revision
  history.note_answer(Moment.epoch() + 1h)
  expect history.revision > before and History.from_json(history.to_json()) == history
}

test "a history that's advanced partway has just the first reports, with their repeats and copies" {
  search = Search { ..anyone, holds_back_copies: true }
  people = ["Ann", "Tom", "Eve"].map(name => baptism(name, name, "Hale"))
  repeats = people.map(record => Record { ..record, archive: "county" })
  copies = people.map(record => Record { ..record, archive: "index", place: "Yorkshire" })
  results = Results(people + repeats.reversed() + copies, [])

  var history = History(), proposed = History()
  guesses = proposed.log_new_matches(search, results, Moment.epoch())
  end = each(0..=3)
  history.advance_to(end, proposed, guesses, results)

  expect history.reports == proposed.reports[..end]
  expect history.repeats.map(repeat => repeat.record) == repeats[..end]
  expect history.likely_copies.map(held => held.record) == copies[..end]
  expect history.unsent.map(kept => kept.record) == people[end..] + repeats[end..].reversed()
  for at, record in people + repeats { expect history.has_seen(record) == (at % 3 < end) }
  expect History.from_json(history.to_json()) == history
}
