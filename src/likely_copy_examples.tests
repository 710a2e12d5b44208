// Examples of how likely copies are held back, over whole runs.

import json
import ./entries { LikelyCopy }
import ./history { History }
import ./records { Date, Record }
import ./sample_app { App, bounce, full_disk }
import ./sample_records { hales, index, register, transcript }
import ./searches { Search }

const autumn = Date { year: 1843, month: 9, day: 1 }

// Its first run is at hour 1, and so on.
const new_app = App { search: hales, interval: 1h }

fn hour(count: Int) -> Moment { Moment.epoch() + 1h * count }

fn App.listed(self) -> List<Record> { @history.likely_copies.map(held => held.record) }

test "a likely copy is listed once, with its latest form and report and its first time" {
  leeds = Record { ..register, id: "2", date: autumn, place: "Leeds, Yorkshire" }
  var app = new_app.having_reported(register)
  expect app.news_in([leeds, index, transcript, index]) == [leeds]
  app.restart()

  corrected = Record { ..index, date: autumn }
  expect app.news_in([corrected]) == [] and app.news_in([]) == []
  expect app.history.likely_copies.sorted_by(held => held.record.id[..]) == [
    LikelyCopy { record: corrected, at: hour(2), report: 1 },
    LikelyCopy { record: transcript, at: hour(2), report: 0 },
  ]
}

test "a listed copy that's corrected is judged afresh, reported and no longer listed" {
  var app = new_app.having_reported(register)
  expect app.news_in([index]) == [] and app.listed() == [index]
  corrected = Record { ..index, date: autumn }
  expect app.news_in([corrected]) == [corrected] and app.listed() == []
}

test "a listed copy is reported once its variants are dropped, or likely copies are off" {
  var app = new_app.having_reported(register)
  expect app.news_in([transcript]) == [] and app.listed() == [transcript]
  app.search = each(
    Search { ..hales, variants: [["Hale", "Hail"], ["Yorkshire", "Yorks"]] },
    Search { ..hales, holds_back_copies: false },
  )

  expect app.news_in([transcript]) == [transcript] and app.listed() == []
}

test "a copy with only the month is held back, but not one that says more or something else" {
  var app = new_app.having_reported(register)
  expect app.news_in([Record { ..transcript, date: Date { year: 1843, month: 3 } }]) == []

  other = each(
    Record { ..transcript, event: :burial },
    Record { ..transcript, date: Date { year: 1843, month: 3, day: 13 } },
    Record { ..transcript, date: none },
    Record { ..transcript, place: "Whitby, Ontario" },
    Record { ..transcript, place: "Whitby, Yorks, England" },
    Record { ..transcript, given_names: "Wm Henry" },
    Record { ..transcript, birth_year: 1843 },
  )

  app = new_app.having_reported(register)
  expect app.news_in([other]) == [other] and app.listed() == []
}

test "nothing is learned from a likely copy" {
  var app = new_app.having_reported(Record { ..register, birth_year: 1841 })
  close = Record { ..transcript, birth_year: 1842 }
  expect app.news_in([close]) == [] and app.listed() == [close] and not app.history.has_seen(close)

  further = Record { ..transcript, id: "10", birth_year: 1843 }
  expect app.news_in([further]) == [further] and app.listed() == [close]

  // Repeats come first, so it leaves the list when it's next found.
  expect app.news_in([close]) == [] and app.listed() == []
  expect app.history.repeats.map(repeat => (repeat.record, repeat.report)) == [(close, 1)]
}

test "a copy isn't listed if a later report of its run makes it a repeat" {
  var app = new_app.having_reported(Record { ..register, birth_year: 1841 })
  further = Record { ..transcript, id: "10", birth_year: 1843 }
  expect app.news_in([Record { ..transcript, birth_year: 1842 }, further]) == [further]
  expect app.listed() == [] and app.history.repeats.size == 1
}

test "a record is a likely copy by a report's repeats, and by any of their years" {
  var app = new_app.having_reported(Record { ..register, birth_year: 1841 })
  expect app.news_in([Record { ..register, date: autumn }]) == []
  held = Record { ..transcript, date: autumn, birth_year: 1840 }
  expect app.news_in([held]) == [] and app.listed() == [held]
}

test "a failed notice lists the copies of earlier reports, and not those of its own" {
  tom = Record { ..register, id: "2", given_names: "Tom" }
  var app = new_app.having_reported(register)
  found = [tom, transcript, Record { ..index, given_names: "Tom" }]
  _ = app.news_in(found, each(bounce, full_disk))
  history = History.from_json(app.history.to_json())
  expect history.likely_copies == [LikelyCopy { record: transcript, at: hour(2), report: 0 }]
  expect history.unsent.map(kept => kept.record) == [tom]
}

test "a listed copy stays listed if the notice that reports it bounces" {
  var app = new_app.having_reported(register)
  expect app.news_in([index]) == []
  expect app.news_in([Record { ..index, date: autumn }], bounce).size == 1
  expect app.history.likely_copies == [LikelyCopy { record: index, at: hour(2), report: 0 }]
}

test "a history is refused if a likely copy has no report" {
  var app = new_app.having_reported(register)
  expect app.news_in([index]) == []
  damaged = app.history.to_json().replace(`"report":0`, `"report":1`)
  expect History.from_json(damaged) fails json.Error { .. }
}

test "only the fullest copy is reported, and the list is the same after a restart" {
  var app = new_app
  expect app.news_in([index, transcript, register]) == [register]
  listed = [
    LikelyCopy { record: transcript, at: hour(1), report: 0 },
    LikelyCopy { record: index, at: hour(1), report: 0 },
  ]
  expect app.history.likely_copies == listed

  app.restart()
  expect app.news_in([index, transcript, register]) == [] and app.history.likely_copies == listed
}

test "with likely copies off, every copy is reported in the answers' order" {
  var app = App { ..new_app, search: Search { ..hales, holds_back_copies: false } }
  expect app.news_in([index, transcript, register]) == [index, transcript, register]
}

test "a notice is ordered by date, then place, then year of birth, and then as the answers were" {
  fullest_first = [
    Record { ..register, place: "St Mary, Whitby, Yorkshire, England" },
    Record { ..register, birth_year: 1843 },
    register,
    Record { ..register, place: "Whitby, Yorkshire", birth_year: 1843 },
    Record { ..register, place: "Whitby, , ?," },
    Record { ..register, date: Date { year: 1843, month: 3 } },
    Record { ..register, date: Date { year: 1843 }, birth_year: 1843 },
    Record { ..register, date: none, place: "A, B, C, D, E" },
  ]

  // Each rank has several people, whose order has to stay.
  var found = List<Record>(), expected = List<Record>()
  for rank, record in fullest_first {
    tied =
      List.filled_by(5, at => Record { ..record, id: "{rank}-{at}", given_names: "{rank}{at}" })
    found = tied + found
    expected += tied
  }

  var app = new_app
  expect app.news_in(found) == expected
}

test "repeats are still learned in the answers' order" {
  var app = new_app.having_reported(index)
  first = Record { ..index, id: "6", birth_year: 1815 }
  fuller = Record { ..index, id: "7", birth_year: 1843, place: "York, shire" }
  expect app.news_in([first, fuller]) == [fuller]
}

test "of two forms with one id, the fuller is listed, and one that's news isn't held back" {
  var app = new_app.having_reported(register)
  dated = Record { ..index, date: register.date }
  expect app.news_in([index, dated]) == [] and app.listed() == [dated]

  news = Record { ..index, date: Date { year: 1844 } }
  expect app.news_in([dated, news]) == [news] and app.listed() == []
}

fn App.notes(self) -> List<Record?> { @sent().map(report => report.fuller_copy_of) }

test "fuller copies are reported with a note, which the log keeps" {
  leeds = Record { ..register, id: "2", date: autumn, place: "Leeds, Yorkshire" }
  var app = new_app.having_reported(index)
  expect app.news_in([index, leeds, register]) == [register, leeds]
    and app.notes() == [index, index]

  text = "William Hale, baptism, 1843-03-12, St Mary, Whitby, Yorkshire (parish 1): "
    + "not seen before, surname matches Hale; "
    + "may be a fuller copy of William Hale, baptism, 1843, Yorkshire (index 5)"
  expect "{app.sent()[0]}" == text
  app.restart()
  expect "{app.history.reports[1]}" == text
}

test "a note names the first such record, and there's none with likely copies off" {
  is_on = each(true, false)
  var app = new_app.having_reported(index)
  expect app.news_in([transcript]) == [transcript]
  app.search.holds_back_copies = is_on
  expect app.news_in([register]) == [register]
    and app.sent()[0].fuller_copy_of == if is_on { index } else { none }
}

test "a record has no note if the earlier one has a year of birth that it lacks" {
  earlier = Record { ..index, birth_year: 1842 }
  var app = new_app.having_reported(earlier)
  birth_year = each(none, some(1840), some(1841), some(1843), some(1844))
  expect app.news_in([Record { ..register, birth_year }]).size == 1
  expect app.sent()[0].fuller_copy_of
    == if birth_year is some(1841 | 1843) { earlier } else { none }
}

test "a record isn't noted as a fuller copy of a repeat" {
  var app = new_app.having_reported(Record { ..index, place: "Ontario" })
  expect app.news_in([index]) == []
    and app.news_in([register]) == [register]
    and app.notes() == [none]
}

test "a released copy isn't noted as a fuller one, or held back after its notice bounces" {
  var app = new_app.having_reported(index)
  twin = Record { ..index, id: "6", given_names: "Wm" }
  expect app.news_in([twin]) == []
  app.release(twin)
  expect app.news_in([twin], bounce) == [twin]
  app.restart()
  expect app.news_in([twin]) == [twin] and app.notes() == [none] and app.listed() == []
}

test "no record is noted as a fuller copy of one that was released" {
  var app = new_app.having_reported(register)
  expect app.news_in([index]) == []
  app.release(index)
  leeds = Record { ..register, id: "2", place: "Leeds, Yorkshire" }
  expect app.news_in([index]) == [index]
    and app.news_in([leeds]) == [leeds]
    and app.notes() == [none]
}

test "a listed copy leaves the list as a repeat of one that's released, and is never told too" {
  twin = Record { ..transcript, id: "10" }
  var app = new_app
  expect app.news_in([register, twin, transcript]) == [register]
  app.release(transcript)
  is_released = each(false, true)
  if is_released { app.release(twin) }
  expect app.news_in([twin, transcript]) == if is_released { [twin] } else { [transcript] }
  expect app.listed() == [] and app.news_in([twin, transcript]) == []
}

test "100,000 baptisms with a likely copy of each take seconds" {
  set_time_limit(120s)
  originals = List.filled_by(100_000, at => Record {
    ..register,
    id: "{at}",
    given_names: "William {at % 20}",
    date: Date { year: 1600 + at / 20 % 300, month: 3, day: 1 + at / 6_000 },
  })

  copies = originals.map(original => Record {
    ..transcript,
    id: original.id,
    given_names: original.given_names.replace("William", "Wm"),
    date: original.date,
  })

  var app = new_app
  expect app.news_in(copies + originals) == originals and app.listed() == copies
  expect app.history.likely_copies.all(held => held.record.id == originals[held.report].id)
}
