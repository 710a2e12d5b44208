// Tests how likely copies are held back, over whole runs.

import json
import ./actions { Delivery }
import ./entries { LikelyCopy, Report }
import ./sample_records { hales, index, register, transcript }
import ./history { History }
import ./marks { id_mark }
import ./records { Date, Record }
import ./releases { release_copy }
import ./reporting { report_news }
import ./searches { Search }

const autumn = Date { year: 1843, month: 9, day: 1 }

// An app with one search. Its first run is at hour 1, and so on.
type App {
  search: Search = hales,
  history: History = History(),
  runs: Int = 0,
  told: List<Report> = [],
}

fn hour(count: Int) -> Moment { Moment.epoch() + 1h * count }

// Returns the records of the run's notice.
fn App.run(
  edit self,
  found: [Record],
  delivery: Delivery = :delivered,
  can_save: Bool = true,
) -> List<Record> {
  @runs += 1
  var told = List<Report>()
  _ = report_news(
    edit @history,
    @search,
    [:found(found)],
    hour(@runs),
    none,
    _ => if can_save { :saved } else { :not_saved("disk full") },
    notice => {
      told = notice.reports
      delivery
    },
    () => false,
  )

  @told = told
  @told.map(report => report.record)
}

fn App.restart(edit self) { @history = History.from_json(@history.to_json()) }

fn App.listed(self) -> List<Record> { @history.likely_copies.map(held => held.record) }

fn having_reported(record: Record) -> App {
  var app = App {}
  expect app.run([record]) == [record]
  app
}

test "a likely copy is listed once, with its latest form and report and its first time" {
  leeds = Record { ..register, id: "2", date: autumn, place: "Leeds, Yorkshire" }
  var app = having_reported(register)
  expect app.run([leeds, index, transcript, index]) == [leeds]
  app.restart()

  corrected = Record { ..index, date: autumn }
  expect app.run([corrected]) == [] and app.run([]) == []
  expect app.history.likely_copies.sorted_by(held => held.record.id[..]) == [
    LikelyCopy { record: corrected, at: hour(2), report: 1 },
    LikelyCopy { record: transcript, at: hour(2), report: 0 },
  ]
}

test "a listed copy that's corrected is judged afresh, reported and no longer listed" {
  var app = having_reported(register)
  expect app.run([index]) == [] and app.listed() == [index]
  corrected = Record { ..index, date: autumn }
  expect app.run([corrected]) == [corrected] and app.listed() == []
}

test "a listed copy is reported once its variants are dropped, or likely copies are off" {
  var app = having_reported(register)
  expect app.run([transcript]) == [] and app.listed() == [transcript]
  app.search = each(
    Search { ..hales, variants: [["Hale", "Hail"], ["Yorkshire", "Yorks"]] },
    Search { ..hales, holds_back_copies: false },
  )

  expect app.run([transcript]) == [transcript] and app.listed() == []
}

test "a copy with only the month is held back, but not one that says more or something else" {
  var app = having_reported(register)
  expect app.run([Record { ..transcript, date: Date { year: 1843, month: 3 } }]) == []

  other = each(
    Record { ..transcript, event: :burial },
    Record { ..transcript, date: Date { year: 1843, month: 3, day: 13 } },
    Record { ..transcript, date: none },
    Record { ..transcript, place: "Whitby, Ontario" },
    Record { ..transcript, place: "Whitby, Yorks, England" },
    Record { ..transcript, given_names: "Wm Henry" },
    Record { ..transcript, birth_year: 1843 },
  )

  app = having_reported(register)
  expect app.run([other]) == [other] and app.listed() == []
}

test "nothing is learned from a likely copy" {
  var app = having_reported(Record { ..register, birth_year: 1841 })
  close = Record { ..transcript, birth_year: 1842 }
  expect app.run([close]) == [] and app.listed() == [close] and not app.history.has_seen(close)

  further = Record { ..transcript, id: "10", birth_year: 1843 }
  expect app.run([further]) == [further] and app.listed() == [close]

  // Repeats come first, so it leaves the list when it's next found.
  expect app.run([close]) == [] and app.listed() == []
  expect app.history.repeats.map(repeat => (repeat.record, repeat.report)) == [(close, 1)]
}

test "a copy isn't listed if a later report of its run makes it a repeat" {
  var app = having_reported(Record { ..register, birth_year: 1841 })
  further = Record { ..transcript, id: "10", birth_year: 1843 }
  expect app.run([Record { ..transcript, birth_year: 1842 }, further]) == [further]
  expect app.listed() == [] and app.history.repeats.size == 1
}

test "a record is a likely copy by a report's repeats, and by any of their years" {
  var app = having_reported(Record { ..register, birth_year: 1841 })
  expect app.run([Record { ..register, date: autumn }]) == []
  held = Record { ..transcript, date: autumn, birth_year: 1840 }
  expect app.run([held]) == [] and app.listed() == [held]
}

test "a failed notice lists the copies of earlier reports, and not those of its own" {
  tom = Record { ..register, id: "2", given_names: "Tom" }
  var app = having_reported(register)
  found = [tom, transcript, Record { ..index, given_names: "Tom" }]
  _ = app.run(found, :not_delivered("bounced"), can_save: each(true, false))
  app.restart()
  expect app.history.likely_copies == [LikelyCopy { record: transcript, at: hour(2), report: 0 }]
  expect app.history.unsent.map(kept => kept.record) == [tom]
}

test "a listed copy stays listed if the notice that reports it bounces" {
  var app = having_reported(register)
  expect app.run([index]) == []
  expect app.run([Record { ..index, date: autumn }], :not_delivered("bounced")).size == 1
  expect app.history.likely_copies == [LikelyCopy { record: index, at: hour(2), report: 0 }]
}

test "a history is refused if a likely copy has no report" {
  var app = having_reported(register)
  expect app.run([index]) == []
  damaged = app.history.to_json().replace(`"report":0`, `"report":1`)
  expect History.from_json(damaged) fails json.Error { .. }
}

test "only the fullest copy is reported, and the list is the same after a restart" {
  var app = App {}
  expect app.run([index, transcript, register]) == [register]
  listed = [
    LikelyCopy { record: transcript, at: hour(1), report: 0 },
    LikelyCopy { record: index, at: hour(1), report: 0 },
  ]
  expect app.history.likely_copies == listed

  app.restart()
  expect app.run([index, transcript, register]) == [] and app.history.likely_copies == listed
}

test "with likely copies off, every copy is reported in the answers' order" {
  var app = App { search: Search { ..hales, holds_back_copies: false } }
  expect app.run([index, transcript, register]) == [index, transcript, register]
}

test "a notice is ordered by date, then place, then year of birth, and then as the answers were" {
  fullest_first = [
    Record { ..register, place: "St Mary, Whitby, Yorkshire, England" },
    Record { ..register, birth_year: 1843 },
    register,
    Record { ..register, place: "Whitby, Yorkshire", birth_year: 1843 },
    Record { ..register, place: "Whitby, , ?," },
    Record { ..register, date: Date { year: 1843, month: 3 } },
    Record { ..register, date: Date { year: 1843 }, birth_year: 1843 },
    Record { ..register, date: none, place: "A, B, C, D, E" },
  ]

  // Each rank has several people, whose order has to stay.
  var found = List<Record>(), expected = List<Record>()
  for rank, record in fullest_first {
    tied =
      List.filled_by(5, at => Record { ..record, id: "{rank}-{at}", given_names: "{rank}{at}" })
    found = tied + found
    expected += tied
  }

  var app = App {}
  expect app.run(found) == expected
}

test "repeats are still learned in the answers' order" {
  var app = having_reported(index)
  first = Record { ..index, id: "6", birth_year: 1815 }
  fuller = Record { ..index, id: "7", birth_year: 1843, place: "York, shire" }
  expect app.run([first, fuller]) == [fuller]
}

test "of two forms with one id, the fuller is listed, and one that's news isn't held back" {
  var app = having_reported(register)
  dated = Record { ..index, date: register.date }
  expect app.run([index, dated]) == [] and app.listed() == [dated]

  news = Record { ..index, date: Date { year: 1844 } }
  expect app.run([dated, news]) == [news] and app.listed() == []
}

fn App.notes(self) -> List<Record?> { @told.map(report => report.fuller_copy_of) }

test "fuller copies are reported with a note, which the log keeps" {
  leeds = Record { ..register, id: "2", date: autumn, place: "Leeds, Yorkshire" }
  var app = having_reported(index)
  expect app.run([index, leeds, register]) == [register, leeds] and app.notes() == [index, index]

  text = "William Hale, baptism, 1843-03-12, St Mary, Whitby, Yorkshire (parish 1): "
    + "not seen before, surname matches Hale; "
    + "may be a fuller copy of William Hale, baptism, 1843, Yorkshire (index 5)"
  expect "{app.told[0]}" == text
  app.restart()
  expect "{app.history.reports[1]}" == text
}

test "a note names the first such record, and there's none with likely copies off" {
  is_on = each(true, false)
  var app = having_reported(index)
  expect app.run([transcript]) == [transcript]
  app.search.holds_back_copies = is_on
  expect app.run([register]) == [register]
    and app.told[0].fuller_copy_of == if is_on { index } else { none }
}

test "a record has no note if the earlier one has a year of birth that it lacks" {
  earlier = Record { ..index, birth_year: 1842 }
  var app = having_reported(earlier)
  birth_year = each(none, some(1840), some(1841), some(1843), some(1844))
  expect app.run([Record { ..register, birth_year }]).size == 1
  expect app.told[0].fuller_copy_of == if birth_year is some(1841 | 1843) { earlier } else { none }
}

test "a record isn't noted as a fuller copy of a repeat" {
  var app = having_reported(Record { ..index, place: "Ontario" })
  expect app.run([index]) == [] and app.run([register]) == [register] and app.notes() == [none]
}

fn App.release(edit self, record: Record) {
  release_copy(edit @history, id_mark(record), hour(@runs), _ => :saved)
}

test "a released copy isn't noted as a fuller one, or held back after its notice bounces" {
  var app = having_reported(index)
  twin = Record { ..index, id: "6", given_names: "Wm" }
  expect app.run([twin]) == []
  app.release(twin)
  expect app.run([twin], :not_delivered("bounced")) == [twin]
  app.restart()
  expect app.run([twin]) == [twin] and app.notes() == [none] and app.listed() == []
}

test "no record is noted as a fuller copy of one that was released" {
  var app = having_reported(register)
  expect app.run([index]) == []
  app.release(index)
  leeds = Record { ..register, id: "2", place: "Leeds, Yorkshire" }
  expect app.run([index]) == [index] and app.run([leeds]) == [leeds] and app.notes() == [none]
}

test "a listed copy leaves the list as a repeat of one that's released, and is never told too" {
  twin = Record { ..transcript, id: "10" }
  var app = App {}
  expect app.run([register, twin, transcript]) == [register]
  app.release(transcript)
  is_released = each(false, true)
  if is_released { app.release(twin) }
  expect app.run([twin, transcript]) == if is_released { [twin] } else { [transcript] }
  expect app.listed() == [] and app.run([twin, transcript]) == []
}

test "100,000 baptisms with a likely copy of each take seconds" {
  set_time_limit(120s)
  originals = List.filled_by(100_000, at => Record {
    ..register,
    id: "{at}",
    given_names: "William {at % 20}",
    date: Date { year: 1600 + at / 20 % 300, month: 3, day: 1 + at / 6_000 },
  })

  copies = originals.map(original => Record {
    ..transcript,
    id: original.id,
    given_names: original.given_names.replace("William", "Wm"),
    date: original.date,
  })

  var app = App {}
  expect app.run(copies + originals) == originals and app.listed() == copies
  expect app.history.likely_copies.all(held => held.record.id == originals[held.report].id)
}
