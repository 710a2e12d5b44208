// Tests what a stop does to a run that's under way.

import genwatch { Archive, Delivery, History, Notice, Outcome, Run, Watch, with_watcher }
import tasks
import ./helpers {
  FakeMail, FakeShelf, Fate, Mail, Shelf, ann, daily, finding, from_parish, many_hales,
  notices_sent, parish, restart, run_for, seconds_since, with_slow_store,
}

with genwatch, Mail = FakeMail {}, Shelf = FakeShelf {}

test "a search that's stopped as it queries stays due" {
  Archive.script("parish.example", [:hang, :records([ann])])
  with_watcher(watcher => {
    watcher.add(from_parish(), History())
    expect run_for(edit watcher, 10s) == []
    expect watcher.run_due().map(run => run.outcome) == [:reported(1)]
  })
}

test "a notice that's being sent outlasts a stop, but not its time limit" {
  (delay_ms, time, outcome) =
    each((3_000, 1s, Outcome.reported(1)), (90_000, 1h, Outcome.unconfirmed("no reply")))
  Mail.delay_ms = delay_ms
  Archive.script("parish.example", [:records([ann])])
  with_watcher(watcher => {
    watcher.add(from_parish(), History())
    expect run_for(edit watcher, time).map(run => run.outcome) == [outcome]
  })
}

test "a notice gets no more than four seconds after a stop" {
  Mail.delay_ms = 30_000
  Archive.script("parish.example", [:records([ann])])
  with_watcher(watcher => {
    watcher.add(from_parish(), History())
    start = Clock.now()
    expect run_for(edit watcher, 1s).map(run => run.outcome) == [:unconfirmed("no reply")]
    expect seconds_since(start) == 5
  })
}

test "a save gets no more than five seconds after a stop" {
  with_watcher(watcher => {
    watcher.add(with_slow_store(finding([ann]), 1h), History())
    start = Clock.now()
    expect run_for(edit watcher, 1s).map(run => run.outcome) == [:not_saved("too slow")]
    expect seconds_since(start) == 6
  })
}

test "a notice that a stop keeps from being sent is sent after a restart" {
  Archive.script("parish.example", [:records([ann])])
  with_watcher(watcher => {
    notify: later fn(Notice) -> Delivery = _ => {
      _ = tasks.sleep(1h)
      :not_delivered("couldn't connect")
    }

    watcher.add(Watch { ..from_parish(), notify }, History())
    _ = run_for(edit watcher, 1s)
  })

  _ = restart(from_parish, 25h)
  expect Mail.inbox == ["Hales: Ann"]
}

test "a stop lets the notice that's under way finish, and leaves the later ones for the next run" {
  is_deadline = each(false, true)
  Mail.delay_ms = 3_000
  var ended = List<Run>()
  with_watcher(watcher => {
    watcher.add(finding(many_hales(4), notice_limit: 1), History())
    if is_deadline {
      ended = run_for(edit watcher, 4s)
    } else {
      tasks.cancel_when(
        () => watcher.run(on_run: run => ended.push(run)),
        () => { _ = tasks.sleep(4s) },
      )
    }
  })

  expect ended.map(run => run.outcome) == [:not_delivered("the watcher was stopped")]
  expect History.from_json(Shelf.saved).reports.map(report => report.is_confirmed) == [true, true]

  _ = tasks.sleep(24h)
  expect restart(() => finding(many_hales(4), notice_limit: 1)) == ["Hales: reported 2 records"]
  expect notices_sent()
    == ["1 of 4: parish 1", "2 of 4: parish 2", "1 of 2: parish 3", "2 of 2: parish 4"]
}

test "a stop between notices says how many records were reported before it" {
  Mail.delay_ms = 3_000
  with_watcher(watcher => {
    watcher.add(finding(many_hales(7), notice_limit: 2), History())
    expect run_for(edit watcher, 4s).map(run => "{run}") == [
      "Hales: the notice wasn't delivered: the watcher was stopped; reported 4 records before that",
    ]

    expect run_for(edit watcher, 25h).map(run => "{run}") == ["Hales: reported 3 records"]
  })
}

test "a slow save can use up a notice's time after a stop, which leaves it unconfirmed" {
  with_watcher(watcher => {
    watch = Watch {
      ..with_slow_store(finding(many_hales(3)), 3s),
      notify: _ => if tasks.sleep(2s) is :woke { :delivered } else { :unknown("timed out") },
    }

    watcher.add(watch, History())
    expect run_for(edit watcher, 500ms).map(run => "{run}")
      == ["Hales: the notice may not have arrived: timed out"]
  })

  log = History.from_json(Shelf.saved).reports
  expect log.map(report => report.is_confirmed) == [false, false, false]
  expect restart(() => finding(many_hales(3)), 25h) == ["Hales: nothing new"]
}

test "if each call is stopped early, eight searches that hang keep a ninth from running" {
  Archive.script("parish.example", [:hang])
  with_watcher(watcher => {
    for n in 0..8 { watcher.add(daily("{n}", [parish()]), History()) }
    watcher.add(finding(many_hales(3)), History())
    for _ in 0..2 {
      expect tasks.limit_waits(500ms, () => watcher.run_due()) == [] and notices_sent() == []
    }

    ended = tasks.limit_waits(500ms, () => watcher.run_due(max_at_once: 9))
    expect ended.map(run => "{run}") == ["Hales: reported 3 records"]
  })
}

type SaveMs = Int where 0 <= it <= 900
type Seconds = Int where 0 <= it <= 12

test "if saves take under a second, a notice is mailed once despite a stop or a failed save" (
  save_ms: SaveMs,
  first_save: Fate,
  connects_after: Seconds,
  stops_after: Seconds,
  is_deadline: Bool,
) {
  Archive.script("parish.example", [:records([ann])])
  Shelf.next_save = first_save
  with_watcher(watcher => {
    watch = with_slow_store(from_parish(), Duration.from_ms(save_ms))
    notify: later fn(Notice) -> Delivery = notice => {
      is_in_time = tasks.sleep(1s * connects_after + 500us) is :woke
      if is_in_time { watch.notify(notice) } else { :not_delivered("couldn't connect") }
    }

    watcher.add(Watch { ..watch, notify }, History())
    stop = 1s * stops_after + 10ms
    if is_deadline {
      _ = run_for(edit watcher, stop)
    } else {
      tasks.cancel_when(() => watcher.run(on_run: _ => {}), () => { _ = tasks.sleep(stop) })
    }
  })

  if Shelf.on_its_way is some(history) { _ = Shelf.put("Hales", copy history) }
  _ = restart(from_parish, 25h)

  // If the stop cut the mail server's call short, nobody knows whether the notice arrived.
  expect Mail.send.calls.size == 1
  if Mail.send.calls[0].result == :sent {
    expect Mail.inbox == ["Hales: Ann"]
  } else {
    expect History.from_json(Shelf.saved).reports.map(report => report.is_confirmed) == [false]
  }
}

type MailMs = Int where 0 <= it <= 3_000

test "if saves take under a second and notices three, a stop at any time costs no notice" (
  save_ms: SaveMs,
  mail_ms: MailMs,
  stops_after: Seconds,
) {
  Mail.delay_ms = mail_ms
  with_watcher(watcher => {
    watch = finding(many_hales(5), notice_limit: 1)
    watcher.add(with_slow_store(watch, Duration.from_ms(save_ms)), History())
    _ = run_for(edit watcher, 1s * stops_after + 10ms)
  })

  _ = tasks.sleep(24h)
  _ = restart(() => finding(many_hales(5), notice_limit: 1))
  expect Mail.inbox == many_hales(5).map(record => "Hales: {record.given_names}")
  expect History.from_json(Shelf.saved).reports.all(report => report.is_confirmed)
}
