import clock { FakeClock }
import ./src/sample_records as sample { index, register, transcript }

const hales = Search { name: "Hales", surnames: ["Hale", "Hail"], born: decade(1840) }
const ann = baptism("1", "Ann", "Hale")
const tom = baptism("2", "Tom", "Hale")

port Mail {
  send(notice: Notice) within forever -> sent
}

port Shelf {
  put(name: Str, history: History) within forever -> stored | stale | failed
}

shared type FakeMail { inbox: List<Text> = [], delay_ms: Int = 0 }

FakeMail is Mail {
  fn send(edit self, notice: Notice) -> Mail.send {
    if @delay_ms > 0 { Sim.delay(@delay_ms) }
    for report in notice.reports {
      @inbox.push("{notice.search.name}: {report.record.given_names}")
    }

    :sent
  }
}

shared type FakeShelf {
  saved: Text = History().to_json(),
  revisions: Map<Text, Moment> = Map(),
  next_save: Fate = :saved,
  on_its_way: History? = none,
}

type Fate = saved | lost | reply_lost | lands_late

FakeShelf is Shelf {
  fn put(edit self, name: Str, history: History) -> Shelf.put {
    fate = replace(edit @next_save, :saved)
    if fate is :lands_late { @on_its_way = history }
    if fate is :lost | :lands_late { return :failed }
    if @revisions.get(name) is some(held) and history.revision < held { return :stale }
    @revisions[name] = history.revision
    @saved = history.to_json()
    if fate is :reply_lost { :failed } else { :stored }
  }
}

with genwatch, Mail = FakeMail {}, Shelf = FakeShelf {}

fn parish() -> Query { search => Archive.search("parish.example", search) }
fn county() -> Query { search => Archive.search("county.example", search) }

fn daily(name: Str, take queries: List<Query>) -> Watch {
  Watch {
    search: Search { ..hales, name },
    interval: 24h,
    queries,
    notify: notice => if Mail.send(notice) is :sent { :delivered } else { :unknown("no reply") },
    save: history => if Shelf.put(name, history) is :stored {
      :saved
    } else {
      :not_saved("no reply")
    },
  }
}

fn from_parish() -> Watch { daily("Hales", [parish()]) }

// Returns a daily watch whose one query always finds these records.
fn finding(take found: List<Record>, notice_limit: NoticeLimit? = none) -> Watch {
  Watch { ..daily("Hales", [_ => :found(found)]), notice_limit }
}

// Returns the watch with a store that takes `time`, and saves nothing if it's cut short.
fn with_slow_store(watch: Watch, time: Duration) -> Watch {
  Watch {
    ..watch,
    save: history => if tasks.sleep(time) is :woke {
      watch.save(history)
    } else {
      :not_saved("too slow")
    },
  }
}

fn Watcher.run_for(edit self, time: Duration) -> List<Run> {
  var ended = List<Run>()
  tasks.limit_waits(time, () => @run(on_run: run => ended.push(run)))
  ended
}

// Starts a new watcher from the saved history, and returns a line for each run. It runs for `time`,
// or else just runs the search once if it's due.
fn restart(new_watch: fn() -> Watch, time: Duration? = none) -> List<Text> {
  with_watcher(watcher => {
    history = History.from_json(Shelf.saved) catch _ { panic("the shelf saves whole histories") }
    watcher.add(new_watch(), history) catch _ { panic("it's the only search, and is valid") }
    ended = if time is some(limit) { watcher.run_for(limit) } else { watcher.run_due() }
    ended.map(run => "{run}")
  })
}

test "each fake archive follows its script, and repeats the last step" {
  Archive.script("parish.example", [:records([ann]), :hang, :records([tom]), :fail_with("closed")])
  Archive.script("county.example", [:records([])])

  expect Archive.search("parish.example", hales) == :found([ann])
  expect tasks.limit_waits(1m, () => Archive.search("parish.example", hales)) == :timed_out
  expect Archive.search("parish.example", hales) == :found([tom])
  for _ in 0..2 {
    expect Archive.search("parish.example", hales) == :failed("closed")
    expect Archive.search("county.example", hales) == :found([])
  }
}

test "the fakes respell a record as archives do" {
  expect respelled(ann, "Hail").surname == "Hail" and respelled(ann, "Hail").id == "1"
  expect reindexed(ann, "9").surname == " HALÉ" and reindexed(ann, "9").id == "9"
  expect name_key(reindexed(ann, "9").surname) == name_key(ann.surname)
}

test "a user hears of each match once, however the archives respell it" {
  Archive.script("parish.example", [
    :records([ann, baptism("3", "Sam", "Hall")]),
    :records([respelled(ann, "Hail")]),
    :records([reindexed(respelled(ann, "Hail"), "9"), tom]),
  ])
  Archive.script("county.example", [:records([]), :records([Record { ..ann, archive: "county" }])])

  with_watcher(watcher => {
    watcher.add(daily("Hales", [parish(), county()]), History())
    expect watcher.run_for(73h).map(run => run.outcome)
      == [:reported(1), :nothing_new, :reported(1), :nothing_new]
  })

  expect Mail.inbox == ["Hales: Ann", "Hales: Tom"]
}

test "each search has its own schedule and its own seen set" {
  Archive.script("parish.example", [:records([ann])])
  with_watcher(watcher => {
    watcher.add(daily("daily", [parish()]), History())
    watcher.add(Watch { ..daily("often", [parish()]), interval: 10h }, History())
    expect watcher.run_for(31h).map(run => run.name)
      == ["daily", "often", "often", "often", "daily", "often"]
  })

  expect Mail.inbox.sorted() == ["daily: Ann", "often: Ann"]
}

test "a query that fails or times out leaves the history unchanged" {
  (step, failure) = each(
    (Scripted.fail_with("closed"), QueryFailure.failed("closed")),
    (Scripted.hang, QueryFailure.timed_out),
  )

  Archive.script("parish.example", [:records([ann]), step, :records([ann, tom])])
  with_watcher(watcher => {
    watcher.add(from_parish(), History())
    _ = watcher.run_for(1h)
    before = copy watcher.history("Hales")
    expect watcher.run_for(24h)
      == [Run { name: "Hales", outcome: :no_answer, failed_queries: [(0, failure)] }]
    expect watcher.history("Hales") == before
    _ = watcher.run_for(24h)
  })

  expect Mail.inbox == ["Hales: Ann", "Hales: Tom"]
}

test "records that come after the time limit don't count, but another archive's do" {
  Archive.script("parish.example", [:records([ann])])
  with_watcher(watcher => {
    late: Query = _ => {
      _ = tasks.sleep(2m)
      :found([tom])
    }

    watcher.add(daily("Hales", [parish(), late]), History())
    expect watcher.run_due()
      == [Run { name: "Hales", outcome: :reported(1), failed_queries: [(1, :timed_out)] }]
    expect watcher.history("Hales")?.has_seen(tom) == false
  })
}

test "a history keeps a failed notice's records, and no others that the archive returned" {
  with_watcher(watcher => {
    watch = daily("Hales", [_ => :found([ann, baptism("2", "Tom", "Ward")])])
    watcher.add(Watch { ..watch, notify: _ => :not_delivered("bounced") }, History())
    expect watcher.run_due().map(run => run.outcome) == [:not_delivered("bounced")]
  })

  expect Shelf.saved.contains(`"Ann"`) and not Shelf.saved.contains(`"Tom"`)
}

test "a repeat has the time of the run that learned it" {
  again = each(respelled(ann, "Hail"), reindexed(ann, "9"), Record { ..ann, birth_year: 1842 })
  Archive.script("parish.example", [:records([ann]), :records([again])])
  with_watcher(watcher => {
    watcher.add(from_parish(), History())
    expect watcher.run_for(25h).map(run => run.outcome) == [:reported(1), :nothing_new]
  })

  history = History.from_json(Shelf.saved)
  [repeat] = history.repeats else panic("the second run learned one repeat")
  expect history.answered_at == repeat.at and repeat.at >= history.reports[0].at + 24h
}

test "a restart keeps the seen set and the schedule" {
  Archive.script("parish.example", [:records([ann]), :records([respelled(ann, "Hail")])])
  expected: List<List<Outcome>> = [[:reported(1)], [], [:nothing_new]]
  for outcomes in expected {
    with_watcher(watcher => {
      watcher.add(from_parish(), History.from_json(Shelf.saved))
      expect watcher.run_for(10h).map(run => run.outcome) == outcomes
    })
  }
}

test "a search can be edited without repeating what it has reported" {
  Archive.script("parish.example", [:records([ann, baptism("3", "Sam", "Hall")])])
  with_watcher(watcher => {
    watcher.add(from_parish(), History())
    expect watcher.add(daily("Hales", [county()]), History()) fails NameTaken { name: "Hales" }
    _ = watcher.run_due()

    kept = watcher.remove("Hales") else panic("it was added")
    expect watcher.remove("Hales") is none and watcher.history("Hales") is none
    watcher.add(Watch { ..daily("", [parish()]), search: Search { name: "anyone" } }, kept)
    _ = watcher.run_for(25h)
  })

  expect Mail.inbox == ["Hales: Ann", "anyone: Sam"]
}

test "removing one search returns its own history, and leaves the others'" {
  with_watcher(watcher => {
    watcher.add(daily("Hales", [_ => :found([ann])]), History())
    watcher.add(daily("hales", [_ => :found([tom])]), History())
    watcher.add(daily("none", [_ => :found([])]), History())
    _ = watcher.run_due()

    removed = watcher.remove("hales") else panic("it was added")
    expect removed.reports.map(report => report.record) == [tom]
    expect watcher.history("Hales")?.has_seen(ann) == true
    expect watcher.history("none")?.has_seen(ann) == false
    expect watcher.run_for(25h).map(run => run.name) == ["Hales", "none"]
  })
}

test "a search that's stopped as it queries stays due" {
  Archive.script("parish.example", [:hang, :records([ann])])
  with_watcher(watcher => {
    watcher.add(from_parish(), History())
    expect watcher.run_for(10s) == []
    expect watcher.run_due().map(run => run.outcome) == [:reported(1)]
  })
}

test "a notice that's being sent outlasts a stop, but not its time limit" {
  (delay_ms, time, outcome) =
    each((3_000, 1s, Outcome.reported(1)), (90_000, 1h, Outcome.unconfirmed("no reply")))
  Mail.delay_ms = delay_ms
  Archive.script("parish.example", [:records([ann])])
  with_watcher(watcher => {
    watcher.add(from_parish(), History())
    expect watcher.run_for(time).map(run => run.outcome) == [outcome]
  })
}

test "a notice gets no more than four seconds after a stop" {
  Mail.delay_ms = 30_000
  Archive.script("parish.example", [:records([ann])])
  with_watcher(watcher => {
    watcher.add(from_parish(), History())
    start = Clock.now()
    expect watcher.run_for(1s).map(run => run.outcome) == [:unconfirmed("no reply")]
    expect seconds_since(start) == 5
  })
}

test "a save gets no more than five seconds after a stop" {
  with_watcher(watcher => {
    watcher.add(with_slow_store(finding([ann]), 1h), History())
    start = Clock.now()
    expect watcher.run_for(1s).map(run => run.outcome) == [:not_saved("too slow")]
    expect seconds_since(start) == 6
  })
}

test "a notice that a stop keeps from being sent is sent after a restart" {
  Archive.script("parish.example", [:records([ann])])
  with_watcher(watcher => {
    notify: later fn(Notice) -> Delivery = _ => {
      _ = tasks.sleep(1h)
      :not_delivered("couldn't connect")
    }

    watcher.add(Watch { ..from_parish(), notify }, History())
    _ = watcher.run_for(1s)
  })

  _ = restart(from_parish, 25h)
  expect Mail.inbox == ["Hales: Ann"]
}

test "a notice whose save landed but seemed to fail is sent after a restart" {
  Archive.script("parish.example", [:records([ann])])
  with_watcher(watcher => {
    save: later fn(History) -> Saving = history => {
      _ = Shelf.put("Hales", history)
      :not_saved("the reply was lost")
    }

    watcher.add(Watch { ..from_parish(), save }, History())
    _ = watcher.run_due()
  })

  _ = restart(from_parish, 25h)
  expect Mail.inbox == ["Hales: Ann"]
}

type SaveMs = Int where 0 <= it <= 900
type Seconds = Int where 0 <= it <= 12

test "if saves take under a second, a notice is mailed once despite a stop or a failed save" (
  save_ms: SaveMs,
  first_save: Fate,
  connects_after: Seconds,
  stops_after: Seconds,
  is_deadline: Bool,
) {
  Archive.script("parish.example", [:records([ann])])
  Shelf.next_save = first_save
  with_watcher(watcher => {
    watch = with_slow_store(from_parish(), Duration.from_ms(save_ms))
    notify: later fn(Notice) -> Delivery = notice => {
      is_in_time = tasks.sleep(1s * connects_after + 500us) is :woke
      if is_in_time { watch.notify(notice) } else { :not_delivered("couldn't connect") }
    }

    watcher.add(Watch { ..watch, notify }, History())
    stop = 1s * stops_after + 10ms
    if is_deadline {
      _ = watcher.run_for(stop)
    } else {
      tasks.cancel_when(() => watcher.run(on_run: _ => {}), () => { _ = tasks.sleep(stop) })
    }
  })

  if Shelf.on_its_way is some(history) { _ = Shelf.put("Hales", copy history) }
  _ = restart(from_parish, 25h)

  // If the stop cut the mail server's call short, nobody knows whether the notice arrived.
  expect Mail.send.calls.size == 1
  if Mail.send.calls[0].result == :sent {
    expect Mail.inbox == ["Hales: Ann"]
  } else {
    expect History.from_json(Shelf.saved).reports.map(report => report.is_confirmed) == [false]
  }
}

fn seconds_since(start: Moment) -> Int { (Clock.now() - start).seconds() }

// Returns a query that takes `time` to find the records.
fn slow(time: Duration, take found: List<Record>) -> Query {
  _ => if tasks.sleep(time) is :woke { :found(found) } else { :timed_out }
}

test "a save that hangs is given up at the watch's time limit" {
  // The first save comes before the notice, and the second confirms it.
  hangs_when_confirmed = each(false, true)
  with_watcher(watcher => {
    hanging = with_slow_store(finding([ann]), 1h)
    save: later fn(History) -> Saving = history => {
      hangs = history.reports.any(report => report.is_confirmed == hangs_when_confirmed)
      if hangs { hanging.save(history) } else { :saved }
    }

    watcher.add(Watch { ..hanging, save, timeout: 20s }, History())
    start = Clock.now()
    expect watcher.run_due().map(run => run.outcome) == [:not_saved("too slow")]
    expect seconds_since(start) == 20
  })

  expect Mail.inbox.size == if hangs_when_confirmed { 1 } else { 0 }
}

test "queries run together, and each call of an action gets the whole time limit" {
  Mail.delay_ms = 170_000
  with_watcher(watcher => {
    watch = daily("Hales", [slow(170s, [ann]), slow(170s, [tom]), slow(190s, [])])
    watcher.add(Watch { ..with_slow_store(watch, 170s), timeout: 3m }, History())
    start = Clock.now()
    expect watcher.run_due()
      == [Run { name: "Hales", outcome: :reported(2), failed_queries: [(2, :timed_out)] }]
    expect seconds_since(start) == 180 + 3 * 170
  })
}

test "an archive is asked for the saved search" {
  Archive.script("parish.example", [:records([])])
  with_watcher(watcher => {
    watcher.add(from_parish(), History())
    _ = watcher.run_due()
  })

  expect Archive.search.calls.map(call => call.args.search) == [hales]
}

test "the next run is counted from the start of the last, even after a restart" {
  restarts = each(false, true)
  start = Clock.now()
  with_watcher(watcher => {
    watch = Watch { ..daily("Hales", [slow(50s, [ann])]), interval: 10m }
    watcher.add(watch, History())
    expect watcher.run_due().size == 1
    expect Shelf.put.calls.all(call => call.args.history.reports[0].at - start < 1s)
    if restarts {
      _ = watcher.remove("Hales")
      watcher.add(watch, History.from_json(Shelf.saved))
    }

    _ = tasks.sleep(start + 599s - Clock.now())
    expect watcher.run_due() == []
    _ = tasks.sleep(2s)
    expect watcher.run_due().size == 1
  })
}

test "a run with no answer is tried again after the interval, or at a restart" {
  Archive.script("parish.example", [:fail_with("closed")])
  with_watcher(watcher => {
    watcher.add(from_parish(), History())
    expect watcher.run_for(23h).size == 1 and watcher.run_for(2h).size == 1

    kept = watcher.remove("Hales") else panic("it was added")
    watcher.add(from_parish(), kept)
    expect watcher.run_due().size == 1
  })
}

test "a watcher that's asleep notices within a minute that the clock was set"
    with Clock = FakeClock() {
  Archive.script("parish.example", [:records([ann])])
  with_watcher(watcher => {
    watcher.add(from_parish(), History())
    Clock.jump_after(10s, each(240h, -240h))

    // It runs once, however many runs it missed, and the store accepts its later save.
    expect watcher.run_for(70s).map(run => run.outcome) == [:reported(1), :nothing_new]
    expect watcher.run_for(23h) == []
  })
}

test "eight searches run at once by default" {
  (count, seconds) = each((8, 10), (9, 20))
  is_looping = each(false, true)
  with_watcher(watcher => {
    for n in 0..count { watcher.add(daily("{n}", [slow(10s, [])]), History()) }
    start = Clock.now()
    var ended_after = List<Int>()
    if is_looping {
      tasks.limit_waits(1m, () => watcher.run(on_run: _ => ended_after.push(seconds_since(start))))
    } else {
      for _ in watcher.run_due() { ended_after.push(seconds_since(start)) }
    }

    expect ended_after == List.filled(count, seconds)
  })
}

test "only so many searches run at once" {
  Archive.script("parish.example", [:hang])
  with_watcher(watcher => {
    for n in 0..5 { watcher.add(daily("{n}", [parish()]), History()) }
    start = Clock.now()
    expect watcher.run_due(max_at_once: 2).size == 5
    expect 3m <= Clock.now() - start < 3m + 1s
  })
}

fn every_minute(notice_limit: NoticeLimit? = none) -> Watch {
  Watch { ..daily("Hales", [parish(), county()]), interval: 1m, notice_limit }
}

test "nobody is told twice or misses a record unnoticed, whatever fails or crashes" {
  // The correction comes with the old spelling, since the first answer may be lost.
  hail = respelled(ann, "Hail")
  Archive.script("parish.example", [
    :records([ann]),
    :records([reindexed(hail, "7"), hail, ann, tom]),
  ])
  Archive.script("county.example", [
    :records([reindexed(ann, "8")]),
    :records([reindexed(tom, "9")]),
  ])

  simulate(() => sim.with_crashes(() => { _ = restart(every_minute, 90s) }))
  expect_each_told_once()
}

test "a save that lands after a later one doesn't cause a repeat" {
  Archive.script("parish.example", [:records([ann]), :records([ann, tom])])
  Archive.script("county.example", [:records([])])
  simulate(replay: "late_request(Shelf.put, 1, 30001ms)", () => { _ = restart(every_minute, 90s) })
  expect_each_told_once()
}

// Restarts the app with nothing failing, and compares its log with what the user got.
fn expect_each_told_once() {
  _ = restart(every_minute, 3m)

  log = History.from_json(Shelf.saved).reports
  expect log.map(report => report.record.given_names).sorted() == ["Ann", "Tom"]
  for report in log {
    told = Mail.inbox.count(line => line == "Hales: {report.record.given_names}")
    expect told == 1 or (told == 0 and not report.is_confirmed)
  }
}

test "searches that run at the same time each report their own news once" {
  Archive.script("parish.example", [:records([ann, tom])])
  Archive.script("county.example", [:records([reindexed(ann, "8")])])
  simulate(only: [], () => with_watcher(watcher => {
    for name in ["a", "b", "c"] { watcher.add(daily(name, [parish(), county()]), History()) }
    expect watcher.run_due().map(run => run.outcome) == [:reported(2), :reported(2), :reported(2)]
  }))

  expect Mail.inbox.sorted() == ["a: Ann", "a: Tom", "b: Ann", "b: Tom", "c: Ann", "c: Tom"]
}

test "a search is built from a decade, and a name that's taken is explained" {
  expect decade(each(1840, 1845, 1849)) == Years { first: 1840, last: 1849 }
  expect "{NameTaken { name: "Hales" }}" == "a search named Hales is already being watched"
}

test "a query's own timeout or broken answer is a failed query" {
  with_watcher(watcher => {
    watcher.add(daily("Hales", [_ => :timed_out, _ => :malformed]), History())
    [run] = watcher.run_due() else panic("one search is due")
    expect run.outcome == :no_answer
    expect run.failed_queries
      == [(0, :timed_out), (1, :failed("the archive's answer was malformed"))]
  })
}

test "a store that refuses a save holds the notice back" {
  Archive.script("parish.example", [:records([ann])])
  Shelf.put.answer_next(:stale)
  with_watcher(watcher => {
    watcher.add(from_parish(), History())
    expect watcher.run_for(25h).map(run => run.outcome) == [:not_saved("no reply"), :reported(1)]
  })

  expect Mail.inbox == ["Hales: Ann"]
}

test "a run is described in one line" {
  failed_queries: List<(Size, QueryFailure)> = [(0, :timed_out), (2, :failed("closed"))]
  expect "{Run { name: "Hales", outcome: :reported(1), failed_queries }}"
    == "Hales: reported 1 record; query 0 timed out; query 2 failed: closed"

  outcome = Outcome.not_saved("full")
  run = Run {
    name: "Hales",
    outcome,
    failed_queries,
    new_likely_copies: 1,
    reported_before_failure: 2_000,
  }

  expect "{run}"
    == "Hales: the history wasn't saved: full; reported 2,000 records before that; "
      + "held back 1 likely copy; query 0 timed out; query 2 failed: closed"
}

fn with_variants(name: Str, take groups: List<List<Text>>) -> Watch {
  Watch { ..daily(name, [_ => :found([ann])]), search: Search { ..hales, name, variants: groups } }
}

test "a search with a key in two groups or a blank variant is refused, and the others carry on" {
  with_watcher(watcher => {
    watcher.add(with_variants("Hales", [["Ann", "ANN", "Nan"], ["Tom"], []]), History())
    expect watcher.add(
      with_variants("Jos", [["John", "Jo"], ["Joan", "JO"]]),
      History(),
    ) fails BadVariant { search: "Jos", variant: "JO", problem: :in_two_groups }

    blank = each("", " ", "?")
    expect watcher.add(
      with_variants("Jos", [["John", "Jo"], [blank, "Joan"]]),
      History(),
    ) fails BadVariant { search: "Jos", problem: :blank, .. }
    expect watcher.run_due().map(run => "{run}") == ["Hales: reported 1 record"]
  })
}

test "a variant that's refused is named" {
  expect "{BadVariant { search: "Jos", variant: "JO", problem: :in_two_groups }}"
    == `the variant "JO" of the search Jos is in two groups`
  expect "{BadVariant { search: "Jos", variant: "?", problem: :blank }}"
    == `the variant "?" of the search Jos has no letters or digits`
}

fn holding_back(take queries: List<Query>) -> Watch {
  Watch { ..daily("Hales", queries), search: sample.hales }
}

test "a run counts the likely copies that it's the first to list, even after a restart" {
  vaguer = Record { ..index, id: "6", given_names: "Wm" }
  Archive.script("parish.example", [
    :records([index, transcript, register]),
    :records([index, transcript, register]),
    :records([
      Record { ..index, place: "Leeds" },
      Record { ..transcript, place: "Whitby" },
      vaguer,
    ]),
  ])

  expected = [
    "Hales: reported 1 record; held back 2 likely copies",
    "Hales: nothing new",
    "Hales: reported 1 record; held back 1 likely copy",
  ]
  for line in expected {
    with_watcher(watcher => {
      watcher.add(holding_back([parish()]), History.from_json(Shelf.saved))
      expect watcher.run_due().map(run => "{run}") == [line]
    })

    _ = tasks.sleep(24h)
  }
}

test "a copy of a report that bounced is reported, and the original then comes as a fuller one" {
  Archive.script("parish.example", [
    :records([register]),
    :fail_with("closed"),
    :records([register]),
  ])
  Archive.script("county.example", [:records([transcript])])
  with_watcher(watcher => {
    watch = holding_back([parish(), county()])
    watcher.add(Watch { ..watch, notify: _ => :not_delivered("bounced") }, History())
    expect watcher.run_due().map(run => "{run}") == ["Hales: the notice wasn't delivered: bounced"]

    kept = watcher.remove("Hales") else panic("it was added")
    expect kept.likely_copies == [] and History.from_json(Shelf.saved) == kept
    watcher.add(watch, kept)
    expect watcher.run_for(49h).map(run => run.outcome) == [:reported(1), :reported(1)]
  })

  log = History.from_json(Shelf.saved).reports
  expect log.map(report => report.record) == [transcript, register]
  expect log.map(report => report.fuller_copy_of) == [none, transcript]
}

fn Watcher.list_transcript(edit self) {
  Archive.script("parish.example", [:records([register, transcript])])
  @add(holding_back([parish()]), History())
  expect @run_due().map(run => run.new_likely_copies) == [1]
}

fn saved_copies() -> List<Record> {
  History.from_json(Shelf.saved).likely_copies.map(held => held.record)
}

test "a release is saved at once, and the next run reports the copy with no note" {
  with_watcher(watcher => {
    watcher.list_transcript()
    before = copy watcher.history("Hales")
    expect watcher.release("Hales", "county", "7") fails :not_listed
    expect watcher.release("Hales", "parish", each("1", "9", "")) fails :not_listed
    expect watcher.release("Wards", "county", "9") fails :unknown_search
    expect watcher.history("Hales") == before

    for _ in 0..2 { Shelf.put.answer_next(:failed) }
    expect watcher.release("Hales", "county", "9") fails :not_saved("no reply")
    expect watcher.history("Hales")?.likely_copies == before?.likely_copies

    watcher.release("Hales", "county", "9")
    expect watcher.release("Hales", "county", "9") fails :not_listed
  })

  expect saved_copies() == []
  with_watcher(watcher => {
    watcher.add(holding_back([parish()]), History.from_json(Shelf.saved))
    expect watcher.run_due() == []
    expect watcher.run_for(49h).map(run => "{run}")
      == ["Hales: reported 1 record", "Hales: nothing new"]
  })

  expect "{History.from_json(Shelf.saved).reports[1]}"
    == "Wm Hail, baptism, 1843-03-12, Whitby, Yorks (county 9): not seen before, surname matches Hale"
}

test "a release whose save seemed to fail is undone, even if that save lands" {
  with_watcher(watcher => {
    watcher.list_transcript()
    Shelf.next_save = each(:lost, :reply_lost, :lands_late)
    expect watcher.release("Hales", "county", "9") fails :not_saved(_)
    if Shelf.on_its_way is some(history) { _ = Shelf.put("Hales", copy history) }
    expect saved_copies() == [transcript] and History.from_json(Shelf.saved).released == []
    expect watcher.run_for(25h).map(run => "{run}") == ["Hales: nothing new"]
  })
}

test "each of a release's saves is given up at the watch's time limit" {
  with_watcher(watcher => {
    watcher.list_transcript()
    kept = watcher.remove("Hales") else panic("it was added")
    watcher.add(Watch { ..with_slow_store(holding_back([parish()]), 1h), timeout: 20s }, kept)
    start = Clock.now()
    expect watcher.release("Hales", "county", "9") fails :not_saved("too slow")
    expect seconds_since(start) == 40
  })
}

test "each refused release is explained" {
  errors: List<ReleaseError> = [:unknown_search, :not_listed, :not_saved("full")]
  expect errors.map(error => "{error}") == [
    "no search with that name is being watched",
    "the record isn't listed as a likely copy",
    "the release wasn't saved: full",
  ]
}

// Returns baptisms of different Hales, with the ids 1 to `count`.
fn many_hales(count: Size, archive: Str = "parish") -> List<Record> {
  List.filled_by(count, at => Record {
    ..baptism("{at + 1}", "{archive} {at + 1}", "Hale"),
    archive,
  })
}

fn notices_sent() -> List<Text> {
  Mail.send.calls.map(call => {
    notice = call.args.notice
    ids = notice.reports.map(report => "{report.record.archive} {report.record.id}")
    "{notice.number} of {notice.total}: {ids.join(", ")}"
  })
}

test "a run with more reports than the limit sends them in several notices, and has one result" {
  Mail.delay_ms = 1_000
  expect restart(() => finding(many_hales(5), notice_limit: 2)) == ["Hales: reported 5 records"]
  expect notices_sent()
    == ["1 of 3: parish 1, parish 2", "2 of 3: parish 3, parish 4", "3 of 3: parish 5"]

  history = History.from_json(Shelf.saved)
  expect history.reports.map(report => report.record) == many_hales(5)
  expect history.reports.all(report => report.is_confirmed and history.answered_at == report.at)

  _ = tasks.sleep(24h)
  expect restart(() => finding(many_hales(5), notice_limit: 2)) == ["Hales: nothing new"]
    and notices_sent().size == 3
}

test "no notice is empty, and a lone one is 1 of 1" {
  five = "1 of 1: parish 1, parish 2, parish 3, parish 4, parish 5"
  cases: List<(NoticeLimit?, Size, List<Text>)> = [
    (2, 4, ["1 of 2: parish 1, parish 2", "2 of 2: parish 3, parish 4"]),
    (2, 2, ["1 of 1: parish 1, parish 2"]),
    (2, 0, []),
    (none, 5, [five]),
    (Int.max_value(), 5, [five]),
  ]

  (limit, count, expected) = cases[each(0..5)]
  _ = restart(() => finding(many_hales(count), notice_limit: limit))
  expect notices_sent() == expected
}

fn watch_with_limit(limit: Int) {
  with_watcher(watcher => watcher.add(Watch { ..from_parish(), notice_limit: limit }, History()))
}

test "there's no limit by default, and one below 1 is refused" {
  with_watcher(_ => { expect from_parish().notice_limit is none })
  sim.allow_panics(1)
  limit = each(0, -1)
  expect tasks.isolated(() => watch_with_limit(limit)) fails tasks.StopReport { reason: :panic, .. }
}

test "notices are filled across queries, and a failed query is shown once" {
  lines = restart(() => {
    queries: List<Query> = [
      _ => :found(many_hales(3)),
      _ => :failed("closed"),
      _ => :found(many_hales(2, "county")),
    ]
    Watch { ..daily("Hales", queries), notice_limit: 2 }
  })

  expect lines == ["Hales: reported 5 records; query 1 failed: closed"]
  expect notices_sent()
    == ["1 of 3: parish 1, parish 2", "2 of 3: parish 3, county 1", "3 of 3: county 2"]
}

test "a repeat takes no room in a notice" {
  again = baptism("2", "ANN", "HALE")
  _ = restart(() => finding([ann, again, baptism("3", "Tom", "Hale")], notice_limit: 2))
  expect notices_sent() == ["1 of 1: parish 1, parish 3"]
  expect History.from_json(Shelf.saved).repeats.map(repeat => repeat.record) == [again]
}

test "notices in parts keep the order, the notes and the likely copies of the one notice" {
  search = sample.hales
  _ = restart(() => Watch { ..finding([index], notice_limit: 1), search })
  _ = tasks.sleep(24h)

  autumn = Date { year: 1843, month: 9, day: 1 }
  leeds = Record { ..register, id: "2", date: autumn, place: "Leeds, Yorkshire" }
  expect restart(() => Watch { ..finding([transcript, leeds, register], notice_limit: 1), search })
    == ["Hales: reported 2 records; held back 1 likely copy"]
  expect notices_sent() == ["1 of 1: index 5", "1 of 2: parish 1", "2 of 2: parish 2"]
  expect Mail.send.calls.map(call => call.args.notice.reports[0].fuller_copy_of)
    == [none, index, index]

  history = History.from_json(Shelf.saved)
  expect history.likely_copies.map(held => (held.record, history.reports[held.report].record))
    == [(transcript, register)]
}

test "each of a run's notices gets the whole time limit of a minute" {
  Mail.delay_ms = 40_000
  expect restart(() => finding(many_hales(3), notice_limit: 1)) == ["Hales: reported 3 records"]
    and Mail.inbox.size == 3
}

test "2,050 records with a limit of 100 make 21 notices" {
  expect restart(() => finding(many_hales(2_050), notice_limit: 100))
    == ["Hales: reported 2,050 records"]
  expect Mail.send.calls.map(call => call.args.notice.reports.size) == List.filled(20, 100) + [50]
}

test "a stop lets the notice that's under way finish, and leaves the later ones for the next run" {
  is_deadline = each(false, true)
  Mail.delay_ms = 3_000
  var ended = List<Run>()
  with_watcher(watcher => {
    watcher.add(finding(many_hales(4), notice_limit: 1), History())
    if is_deadline {
      ended = watcher.run_for(4s)
    } else {
      tasks.cancel_when(
        () => watcher.run(on_run: run => ended.push(run)),
        () => { _ = tasks.sleep(4s) },
      )
    }
  })

  expect ended.map(run => run.outcome) == [:not_delivered("the watcher was stopped")]
  expect History.from_json(Shelf.saved).reports.map(report => report.is_confirmed) == [true, true]

  _ = tasks.sleep(24h)
  expect restart(() => finding(many_hales(4), notice_limit: 1)) == ["Hales: reported 2 records"]
  expect notices_sent()
    == ["1 of 4: parish 1", "2 of 4: parish 2", "1 of 2: parish 3", "2 of 2: parish 4"]
}

type MailMs = Int where 0 <= it <= 3_000

test "if saves take under a second and notices three, a stop at any time costs no notice" (
  save_ms: SaveMs,
  mail_ms: MailMs,
  stops_after: Seconds,
) {
  Mail.delay_ms = mail_ms
  with_watcher(watcher => {
    watch = finding(many_hales(5), notice_limit: 1)
    watcher.add(with_slow_store(watch, Duration.from_ms(save_ms)), History())
    _ = watcher.run_for(1s * stops_after + 10ms)
  })

  _ = tasks.sleep(24h)
  _ = restart(() => finding(many_hales(5), notice_limit: 1))
  expect Mail.inbox == many_hales(5).map(record => "Hales: {record.given_names}")
  expect History.from_json(Shelf.saved).reports.all(report => report.is_confirmed)
}

test "with notices in parts, nobody is told twice or misses one unnoticed, whatever fails" {
  Archive.script("parish.example", [:records([ann, tom])])
  Archive.script("county.example", [:records([reindexed(tom, "9"), reindexed(ann, "8")])])

  simulate(() => sim.with_crashes(() => { _ = restart(() => every_minute(notice_limit: 1), 90s) }))
  expect_each_told_once()
}

test "a stop between notices says how many records were reported before it" {
  Mail.delay_ms = 3_000
  with_watcher(watcher => {
    watcher.add(finding(many_hales(7), notice_limit: 2), History())
    expect watcher.run_for(4s).map(run => "{run}") == [
      "Hales: the notice wasn't delivered: the watcher was stopped; reported 4 records before that",
    ]

    expect watcher.run_for(25h).map(run => "{run}") == ["Hales: reported 3 records"]
  })
}

test "a notice that's refused says how many records were reported before it, if any" {
  (refused, line) = each(
    (2, "Hales: the notice wasn't delivered: down; reported 1 record before that"),
    (1, "Hales: the notice wasn't delivered: down"),
  )

  with_watcher(watcher => {
    watch = Watch {
      ..finding(many_hales(5)),
      notify: notice => if notice.number == refused { :not_delivered("down") } else { :delivered },
      notice_limit: 1,
    }

    watcher.add(watch, History())
    expect watcher.run_due().map(run => "{run}") == [line]
  })
}

type SmallLimit = Int where 1 <= it <= 6
type NoticeCount = Int where 0 <= it <= 6
type Mishap = bounce | no_reply | failed_save

test "a failure counts just the reports that its own run delivered" (
  limit: SmallLimit?,
  mishap: Mishap,
  after_notices: NoticeCount,
) {
  _ = restart(() => finding(many_hales(2, "county")))
  _ = tasks.sleep(24h)
  Mail.inbox.clear()

  with_watcher(watcher => {
    watch = finding(many_hales(5))
    safe = after_notices * (limit else 5)
    notify: later fn(Notice) -> Delivery = notice => match mishap {
      :bounce if Mail.inbox.size >= safe => :not_delivered("down")
      :no_reply if Mail.inbox.size >= safe => :unknown("no reply")
      else => watch.notify(notice)
    }

    save: later fn(History) -> Saving = _ => {
      if mishap is :failed_save and Mail.inbox.size >= safe { :not_saved("full") } else { :saved }
    }

    watcher.add(
      Watch { ..watch, notify, save, notice_limit: limit },
      History.from_json(Shelf.saved),
    )
    [run] = watcher.run_due() else panic("one search is due")
    expect run.reported_before_failure
      == if run.outcome == :reported(5) { 0 } else { Mail.inbox.size }
  })
}
