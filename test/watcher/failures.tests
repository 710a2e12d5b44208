// Tests notices and saves that fail, and crashes.

import genwatch {
  Archive, Delivery, History, Notice, NoticeLimit, QueryFailure, Run, Saving, Scripted, Watch,
  baptism, reindexed, respelled, with_watcher,
}
import sim
import tasks
import ./helpers {
  FakeMail, FakeShelf, Mail, Shelf, ann, county, daily, finding, from_parish, many_hales,
  notices_sent, parish, restart, run_for, tom,
}

with genwatch, Mail = FakeMail {}, Shelf = FakeShelf {}

test "a query that fails or times out leaves the history unchanged" {
  (step, failure) = each(
    (Scripted.fail_with("closed"), QueryFailure.failed("closed")),
    (Scripted.hang, QueryFailure.timed_out),
  )

  Archive.script("parish.example", [:records([ann]), step, :records([ann, tom])])
  with_watcher(watcher => {
    watcher.add(from_parish(), History())
    _ = run_for(edit watcher, 1h)
    before = copy watcher.history("Hales")
    expect run_for(edit watcher, 24h)
      == [Run { name: "Hales", outcome: :no_answer, failed_queries: [(0, failure)] }]
    expect watcher.history("Hales") == before
    _ = run_for(edit watcher, 24h)
  })

  expect Mail.inbox == ["Hales: Ann", "Hales: Tom"]
}

test "a history keeps a failed notice's records, and no others that the archive returned" {
  with_watcher(watcher => {
    watch = daily("Hales", [_ => :found([ann, baptism("2", "Tom", "Ward")])])
    watcher.add(Watch { ..watch, notify: _ => :not_delivered("bounced") }, History())
    expect watcher.run_due().map(run => run.outcome) == [:not_delivered("bounced")]
  })

  expect Shelf.saved.contains(`"Ann"`) and not Shelf.saved.contains(`"Tom"`)
}

test "a store that refuses a save holds the notice back" {
  Archive.script("parish.example", [:records([ann])])
  Shelf.put.answer_next(each(:stale, :failed))
  with_watcher(watcher => {
    watcher.add(from_parish(), History())
    expect run_for(edit watcher, 25h).map(run => run.outcome)
      == [:not_saved("no reply"), :reported(1)]
  })

  expect Mail.inbox == ["Hales: Ann"]
}

test "a notice whose save landed but seemed to fail is sent after a restart" {
  Archive.script("parish.example", [:records([ann])])
  with_watcher(watcher => {
    save: later fn(History) -> Saving = history => {
      _ = Shelf.put("Hales", history)
      :not_saved("the reply was lost")
    }

    watcher.add(Watch { ..from_parish(), save }, History())
    _ = watcher.run_due()
  })

  _ = restart(from_parish, 25h)
  expect Mail.inbox == ["Hales: Ann"]
}

test "a notice that's refused says how many records were reported before it, if any" {
  (refused, line) = each(
    (2, "Hales: the notice wasn't delivered: down; reported 1 record before that"),
    (1, "Hales: the notice wasn't delivered: down"),
  )

  with_watcher(watcher => {
    watch = Watch {
      ..finding(many_hales(5)),
      notify: notice => if notice.number == refused { :not_delivered("down") } else { :delivered },
      notice_limit: 1,
    }

    watcher.add(watch, History())
    expect watcher.run_due().map(run => "{run}") == [line]
  })
}

// Returns a watch whose mailer refuses any notice that has the second of five records.
fn refusing_second() -> Watch {
  watch = finding(many_hales(5), notice_limit: 1)
  notify: later fn(Notice) -> Delivery = notice => {
    _ = Mail.send(notice)
    has_second = notice.reports.any(report => report.record.id == "2")
    if has_second { :not_delivered("down") } else { :delivered }
  }

  Watch { ..watch, notify }
}

test "a record that the mailer always refuses holds up the later ones until it's accepted" {
  expect restart(refusing_second, 25h) == [
    "Hales: the notice wasn't delivered: down; reported 1 record before that",
    "Hales: the notice wasn't delivered: down",
  ]
  expect notices_sent() == ["1 of 5: parish 1", "2 of 5: parish 2", "1 of 4: parish 2"]

  expect restart(() => finding(many_hales(5), notice_limit: 1), 24h)
    == ["Hales: reported 4 records"]
  expect notices_sent()[3..]
    == ["1 of 4: parish 2", "2 of 4: parish 3", "3 of 4: parish 4", "4 of 4: parish 5"]
}

type SmallLimit = Int where 1 <= it <= 6
type NoticeCount = Int where 0 <= it <= 6
type Mishap = bounce | no_reply | failed_save

test "a failure counts just the reports that its own run delivered" (
  limit: SmallLimit?,
  mishap: Mishap,
  after_notices: NoticeCount,
) {
  _ = restart(() => finding(many_hales(2, "county")))
  _ = tasks.sleep(24h)
  Mail.inbox.clear()

  with_watcher(watcher => {
    watch = finding(many_hales(5))
    safe = after_notices * (limit else 5)
    notify: later fn(Notice) -> Delivery = notice => match mishap {
      :bounce if Mail.inbox.size >= safe => :not_delivered("down")
      :no_reply if Mail.inbox.size >= safe => :unknown("no reply")
      else => watch.notify(notice)
    }

    save: later fn(History) -> Saving = _ => {
      if mishap is :failed_save and Mail.inbox.size >= safe { :not_saved("full") } else { :saved }
    }

    watcher.add(
      Watch { ..watch, notify, save, notice_limit: limit },
      History.from_json(Shelf.saved),
    )
    [run] = watcher.run_due() else panic("one search is due")
    expect run.reported_before_failure
      == if run.outcome == :reported(5) { 0 } else { Mail.inbox.size }
  })
}

fn every_minute(notice_limit: NoticeLimit? = none) -> Watch {
  Watch { ..daily("Hales", [parish(), county()]), interval: 1m, notice_limit }
}

// Restarts the app with nothing failing, and compares its log with what the user got.
fn expect_each_told_once() {
  _ = restart(every_minute, 3m)

  log = History.from_json(Shelf.saved).reports
  expect log.map(report => report.record.given_names).sorted() == ["Ann", "Tom"]
  for report in log {
    told = Mail.inbox.count(line => line == "Hales: {report.record.given_names}")
    expect told == 1 or (told == 0 and not report.is_confirmed)
  }
}

test "nobody is told twice or misses a record unnoticed, whatever fails or crashes" {
  // The correction comes with the old spelling, since the first answer may be lost.
  hail = respelled(ann, "Hail")
  Archive.script("parish.example", [
    :records([ann]),
    :records([reindexed(hail, "7"), hail, ann, tom]),
  ])
  Archive.script("county.example", [
    :records([reindexed(ann, "8")]),
    :records([reindexed(tom, "9")]),
  ])

  simulate(() => sim.with_crashes(() => { _ = restart(every_minute, 90s) }))
  expect_each_told_once()
}

test "with notices in parts, nobody is told twice or misses one unnoticed, whatever fails" {
  Archive.script("parish.example", [:records([ann, tom])])
  Archive.script("county.example", [:records([reindexed(tom, "9"), reindexed(ann, "8")])])

  simulate(() => sim.with_crashes(() => { _ = restart(() => every_minute(notice_limit: 1), 90s) }))
  expect_each_told_once()
}

test "a save that lands after a later one doesn't cause a repeat" {
  Archive.script("parish.example", [:records([ann]), :records([ann, tom])])
  Archive.script("county.example", [:records([])])
  simulate(replay: "late_request(Shelf.put, 1, 30001ms)", () => { _ = restart(every_minute, 90s) })
  expect_each_told_once()
}
