// A mail server, a store and some watches, for the watcher's tests.

import genwatch {
  Archive, History, Notice, NoticeLimit, Query, Record, Run, Search, Watch, Watcher, baptism,
  decade, with_watcher,
}
import sim { Sim }
import tasks

pub const hales = Search { name: "Hales", surnames: ["Hale", "Hail"], born: decade(1840) }
pub const ann = baptism("1", "Ann", "Hale")
pub const tom = baptism("2", "Tom", "Hale")

pub port Mail {
  send(notice: Notice) within forever -> sent
}

pub port Shelf {
  put(name: Str, history: History) within forever -> stored | stale | failed
}

pub shared type FakeMail { pub inbox: List<Text> = [], pub delay_ms: Int = 0 }

pub FakeMail is Mail {
  fn send(edit self, notice: Notice) -> Mail.send {
    if @delay_ms > 0 { Sim.delay(@delay_ms) }
    for report in notice.reports {
      @inbox.push("{notice.search.name}: {report.record.given_names}")
    }

    :sent
  }
}

pub shared type FakeShelf {
  pub saved: Text = History().to_json(),
  pub revisions: Map<Text, Moment> = Map(),
  pub next_save: Fate = :saved,
  pub on_its_way: History? = none,
}

pub type Fate = saved | lost | reply_lost | lands_late

pub FakeShelf is Shelf {
  fn put(edit self, name: Str, history: History) -> Shelf.put {
    fate = replace(edit @next_save, :saved)
    if fate is :lands_late { @on_its_way = history }
    if fate is :lost | :lands_late { return :failed }
    if @revisions.get(name) is some(held) and history.revision < held { return :stale }
    @revisions[name] = history.revision
    @saved = history.to_json()
    if fate is :reply_lost { :failed } else { :stored }
  }
}

// Each file of tests repeats this. Here it tells the helpers which fakes they read.
with genwatch, Mail = FakeMail {}, Shelf = FakeShelf {}

// Returns baptisms of different Hales, with the ids 1 to `count`.
pub fn many_hales(count: Size, archive: Str = "parish") -> List<Record> {
  List.filled_by(count, at => Record {
    ..baptism("{at + 1}", "{archive} {at + 1}", "Hale"),
    archive,
  })
}

pub fn parish() -> Query { search => Archive.search("parish.example", search) }
pub fn county() -> Query { search => Archive.search("county.example", search) }

// Returns a query that takes `time` to find the records.
pub fn slow(time: Duration, take found: List<Record>) -> Query {
  _ => if tasks.sleep(time) is :woke { :found(found) } else { :timed_out }
}

pub fn daily(name: Str, take queries: List<Query>) -> Watch {
  Watch {
    search: Search { ..hales, name },
    interval: 24h,
    queries,
    notify: notice => if Mail.send(notice) is :sent { :delivered } else { :unknown("no reply") },
    save: history => if Shelf.put(name, history) is :stored {
      :saved
    } else {
      :not_saved("no reply")
    },
  }
}

pub fn from_parish() -> Watch { daily("Hales", [parish()]) }

// Returns a daily watch whose one query always finds these records.
pub fn finding(take found: List<Record>, notice_limit: NoticeLimit? = none) -> Watch {
  Watch { ..daily("Hales", [_ => :found(found)]), notice_limit }
}

// Returns the watch with a store that takes `time`, and saves nothing if it's cut short.
pub fn with_slow_store(watch: Watch, time: Duration) -> Watch {
  Watch {
    ..watch,
    save: history => if tasks.sleep(time) is :woke {
      watch.save(history)
    } else {
      :not_saved("too slow")
    },
  }
}

pub fn run_for(edit watcher: Watcher, time: Duration) -> List<Run> {
  var ended = List<Run>()
  tasks.limit_waits(time, () => watcher.run(on_run: run => ended.push(run)))
  ended
}

// Starts a new watcher from the saved history, and returns a line for each run. It runs for `time`,
// or else just runs the search once if it's due.
pub fn restart(new_watch: fn() -> Watch, time: Duration? = none) -> List<Text> {
  with_watcher(watcher => {
    history = History.from_json(Shelf.saved) catch _ { panic("the shelf saves whole histories") }
    watcher.add(new_watch(), history) catch _ { panic("it's the only search, and is valid") }
    ended = if time is some(limit) { run_for(edit watcher, limit) } else { watcher.run_due() }
    ended.map(run => "{run}")
  })
}

pub fn notices_sent() -> List<Text> {
  Mail.send.calls.map(call => {
    notice = call.args.notice
    ids = notice.reports.map(report => "{report.record.archive} {report.record.id}")
    "{notice.number} of {notice.total}: {ids.join(", ")}"
  })
}

pub fn seconds_since(start: Moment) -> Int { (Clock.now() - start).seconds() }
