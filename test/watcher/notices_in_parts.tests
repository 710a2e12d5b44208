// Tests how a limit splits a run's reports into notices.

import genwatch { Date, History, NoticeLimit, Query, Record, Watch, baptism, with_watcher }
import sim
import tasks
import ./helpers {
  FakeMail, FakeShelf, Mail, Shelf, ann, daily, finding, from_parish, many_hales, notices_sent,
  restart,
}
import /src/sample_records as sample { index, register, transcript }

with genwatch, Mail = FakeMail {}, Shelf = FakeShelf {}

test "a run with more reports than the limit sends them in several notices, and has one result" {
  Mail.delay_ms = 1_000
  expect restart(() => finding(many_hales(5), notice_limit: 2)) == ["Hales: reported 5 records"]
  expect notices_sent()
    == ["1 of 3: parish 1, parish 2", "2 of 3: parish 3, parish 4", "3 of 3: parish 5"]

  history = History.from_json(Shelf.saved)
  expect history.reports.map(report => report.record) == many_hales(5)
  expect history.reports.all(report => report.is_confirmed and history.answered_at == report.at)

  _ = tasks.sleep(24h)
  expect restart(() => finding(many_hales(5), notice_limit: 2)) == ["Hales: nothing new"]
    and notices_sent().size == 3
}

test "no notice is empty, and a lone one is 1 of 1" {
  five = "1 of 1: parish 1, parish 2, parish 3, parish 4, parish 5"
  cases: List<(NoticeLimit?, Size, List<Text>)> = [
    (2, 4, ["1 of 2: parish 1, parish 2", "2 of 2: parish 3, parish 4"]),
    (2, 2, ["1 of 1: parish 1, parish 2"]),
    (2, 0, []),
    (none, 5, [five]),
    (Int.max_value(), 5, [five]),
  ]

  (limit, count, expected) = cases[each(0..5)]
  _ = restart(() => finding(many_hales(count), notice_limit: limit))
  expect notices_sent() == expected
}

fn watch_with_limit(limit: Int) {
  with_watcher(watcher => watcher.add(Watch { ..from_parish(), notice_limit: limit }, History()))
}

test "there's no limit by default, and one below 1 is refused" {
  with_watcher(_ => { expect from_parish().notice_limit is none })
  sim.allow_panics(1)
  limit = each(0, -1)
  expect tasks.isolated(() => watch_with_limit(limit)) fails tasks.StopReport { reason: :panic, .. }
}

test "notices are filled across queries, and a failed query is shown once" {
  lines = restart(() => {
    queries: List<Query> = [
      _ => :found(many_hales(3)),
      _ => :failed("closed"),
      _ => :found(many_hales(2, "county")),
    ]
    Watch { ..daily("Hales", queries), notice_limit: 2 }
  })

  expect lines == ["Hales: reported 5 records; query 1 failed: closed"]
  expect notices_sent()
    == ["1 of 3: parish 1, parish 2", "2 of 3: parish 3, county 1", "3 of 3: county 2"]
}

test "a repeat takes no room in a notice" {
  again = baptism("2", "ANN", "HALE")
  _ = restart(() => finding([ann, again, baptism("3", "Tom", "Hale")], notice_limit: 2))
  expect notices_sent() == ["1 of 1: parish 1, parish 3"]
  expect History.from_json(Shelf.saved).repeats.map(repeat => repeat.record) == [again]
}

test "notices in parts keep the order, the notes and the likely copies of the one notice" {
  search = sample.hales
  _ = restart(() => Watch { ..finding([index], notice_limit: 1), search })
  _ = tasks.sleep(24h)

  autumn = Date { year: 1843, month: 9, day: 1 }
  leeds = Record { ..register, id: "2", date: autumn, place: "Leeds, Yorkshire" }
  expect restart(() => Watch { ..finding([transcript, leeds, register], notice_limit: 1), search })
    == ["Hales: reported 2 records; held back 1 likely copy"]
  expect notices_sent() == ["1 of 1: index 5", "1 of 2: parish 1", "2 of 2: parish 2"]
  expect Mail.send.calls.map(call => call.args.notice.reports[0].fuller_copy_of)
    == [none, index, index]

  history = History.from_json(Shelf.saved)
  expect history.likely_copies.map(held => (held.record, history.reports[held.report].record))
    == [(transcript, register)]
}

test "2,050 records with a limit of 100 make 21 notices" {
  expect restart(() => finding(many_hales(2_050), notice_limit: 100))
    == ["Hales: reported 2,050 records"]
  expect Mail.send.calls.map(call => call.args.notice.reports.size) == List.filled(20, 100) + [50]
}
