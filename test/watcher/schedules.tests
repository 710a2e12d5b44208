// Tests when searches run, and how many at once.

import clock { FakeClock }
import genwatch { Archive, History, Outcome, Watch, reindexed, respelled, with_watcher }
import tasks
import ./helpers {
  FakeMail, FakeShelf, Mail, Shelf, ann, county, daily, from_parish, parish, run_for, seconds_since,
  slow, tom,
}

with genwatch, Mail = FakeMail {}, Shelf = FakeShelf {}

test "each search has its own schedule and its own seen set" {
  Archive.script("parish.example", [:records([ann])])
  with_watcher(watcher => {
    watcher.add(daily("daily", [parish()]), History())
    watcher.add(Watch { ..daily("often", [parish()]), interval: 10h }, History())
    expect run_for(edit watcher, 31h).map(run => run.name)
      == ["daily", "often", "often", "often", "daily", "often"]
  })

  expect Mail.inbox.sorted() == ["daily: Ann", "often: Ann"]
}

test "a restart keeps the seen set and the schedule" {
  Archive.script("parish.example", [:records([ann]), :records([respelled(ann, "Hail")])])
  expected: List<List<Outcome>> = [[:reported(1)], [], [:nothing_new]]
  for outcomes in expected {
    with_watcher(watcher => {
      watcher.add(from_parish(), History.from_json(Shelf.saved))
      expect run_for(edit watcher, 10h).map(run => run.outcome) == outcomes
    })
  }
}

test "the next run is counted from the start of the last, even after a restart" {
  restarts = each(false, true)
  start = Clock.now()
  with_watcher(watcher => {
    watch = Watch { ..daily("Hales", [slow(50s, [ann])]), interval: 10m }
    watcher.add(watch, History())
    expect watcher.run_due().size == 1
    expect Shelf.put.calls.all(call => call.args.history.reports[0].at - start < 1s)
    if restarts {
      _ = watcher.remove("Hales")
      watcher.add(watch, History.from_json(Shelf.saved))
    }

    _ = tasks.sleep(start + 599s - Clock.now())
    expect watcher.run_due() == []
    _ = tasks.sleep(2s)
    expect watcher.run_due().size == 1
  })
}

test "a run with no answer is tried again after the interval, or at a restart" {
  Archive.script("parish.example", [:fail_with("closed")])
  with_watcher(watcher => {
    watcher.add(from_parish(), History())
    expect run_for(edit watcher, 23h).size == 1 and run_for(edit watcher, 2h).size == 1

    kept = watcher.remove("Hales") else panic("it was added")
    watcher.add(from_parish(), kept)
    expect watcher.run_due().size == 1
  })
}

test "a watcher that's asleep notices within a minute that the clock was set"
    with Clock = FakeClock() {
  Archive.script("parish.example", [:records([ann])])
  with_watcher(watcher => {
    watcher.add(from_parish(), History())
    Clock.jump_after(10s, each(240h, -240h))

    // It runs once, however many runs it missed, and the store accepts its later save.
    expect run_for(edit watcher, 70s).map(run => run.outcome) == [:reported(1), :nothing_new]
    expect run_for(edit watcher, 23h) == []
  })
}

test "eight searches run at once by default" {
  (count, seconds) = each((8, 10), (9, 20))
  is_looping = each(false, true)
  with_watcher(watcher => {
    for n in 0..count { watcher.add(daily("{n}", [slow(10s, [])]), History()) }
    start = Clock.now()
    var ended_after = List<Int>()
    if is_looping {
      tasks.limit_waits(1m, () => watcher.run(on_run: _ => ended_after.push(seconds_since(start))))
    } else {
      for _ in watcher.run_due() { ended_after.push(seconds_since(start)) }
    }

    expect ended_after == List.filled(count, seconds)
  })
}

test "only so many searches run at once" {
  Archive.script("parish.example", [:hang])
  with_watcher(watcher => {
    for n in 0..5 { watcher.add(daily("{n}", [parish()]), History()) }
    start = Clock.now()
    expect watcher.run_due(max_at_once: 2).size == 5
    expect 3m <= Clock.now() - start < 3m + 1s
  })
}

test "searches that run at the same time each report their own news once" {
  Archive.script("parish.example", [:records([ann, tom])])
  Archive.script("county.example", [:records([reindexed(ann, "8")])])
  simulate(only: [], () => with_watcher(watcher => {
    for name in ["a", "b", "c"] { watcher.add(daily(name, [parish(), county()]), History()) }
    expect watcher.run_due().map(run => run.outcome) == [:reported(2), :reported(2), :reported(2)]
  }))

  expect Mail.inbox.sorted() == ["a: Ann", "a: Tom", "b: Ann", "b: Tom", "c: Ann", "c: Tom"]
}
