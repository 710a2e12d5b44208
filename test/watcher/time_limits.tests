// Tests the time limit on each query, save and notice.

import genwatch { Archive, History, Query, Run, Saving, Watch, with_watcher }
import tasks
import ./helpers {
  FakeMail, FakeShelf, Mail, Shelf, ann, daily, finding, many_hales, parish, restart, seconds_since,
  slow, tom, with_slow_store,
}

with genwatch, Mail = FakeMail {}, Shelf = FakeShelf {}

test "records that come after the time limit don't count, but another archive's do" {
  Archive.script("parish.example", [:records([ann])])
  with_watcher(watcher => {
    late: Query = _ => {
      _ = tasks.sleep(2m)
      :found([tom])
    }

    watcher.add(daily("Hales", [parish(), late]), History())
    expect watcher.run_due()
      == [Run { name: "Hales", outcome: :reported(1), failed_queries: [(1, :timed_out)] }]
    expect watcher.history("Hales")?.has_seen(tom) == false
  })
}

test "queries run together, and each call of an action gets the whole time limit" {
  Mail.delay_ms = 170_000
  with_watcher(watcher => {
    watch = daily("Hales", [slow(170s, [ann]), slow(170s, [tom]), slow(190s, [])])
    watcher.add(Watch { ..with_slow_store(watch, 170s), timeout: 3m }, History())
    start = Clock.now()
    expect watcher.run_due()
      == [Run { name: "Hales", outcome: :reported(2), failed_queries: [(2, :timed_out)] }]
    expect seconds_since(start) == 180 + 3 * 170
  })
}

test "a save that hangs is given up at the watch's time limit" {
  // The first save comes before the notice, and the second confirms it.
  hangs_when_confirmed = each(false, true)
  with_watcher(watcher => {
    hanging = with_slow_store(finding([ann]), 1h)
    save: later fn(History) -> Saving = history => {
      hangs = history.reports.any(report => report.is_confirmed == hangs_when_confirmed)
      if hangs { hanging.save(history) } else { :saved }
    }

    watcher.add(Watch { ..hanging, save, timeout: 20s }, History())
    start = Clock.now()
    expect watcher.run_due().map(run => run.outcome) == [:not_saved("too slow")]
    expect seconds_since(start) == 20
  })

  expect Mail.inbox.size == if hangs_when_confirmed { 1 } else { 0 }
}

test "each of a run's notices gets the whole time limit of a minute" {
  Mail.delay_ms = 40_000
  expect restart(() => finding(many_hales(3), notice_limit: 1)) == ["Hales: reported 3 records"]
    and Mail.inbox.size == 3
}
