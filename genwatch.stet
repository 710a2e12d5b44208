// Reruns saved searches of genealogy archives, and reports only the records that are new.

pub module

import net { Host }
import runs
import tasks
import time
import ./src/actions
import ./src/entries
import ./src/history
import ./src/marks { id_mark }
import ./src/names
import ./src/pacing { give_way_now }
import ./src/records
import ./src/releases { release_copy }
import ./src/reporting { Answer, report_news }
import ./src/schedule { time_until_due }
import ./src/searches
import ./src/sending
import ./src/variants { check_variants }

pub type Record = records.Record
pub type Id = records.Id
pub type Event = records.Event
pub type Date = records.Date

pub type Search = searches.Search
pub type Years = searches.Years
pub type Reason = searches.Reason
pub type BadVariant = variants.BadVariant
pub type VariantProblem = variants.VariantProblem

pub type History = history.History
pub type Report = entries.Report
pub type Repeat = entries.Repeat
pub type Recognition = entries.Recognition
pub type LikelyCopy = entries.LikelyCopy

pub type Notice = actions.Notice
pub type NoticeLimit = actions.NoticeLimit
pub type Delivery = actions.Delivery
pub type Saving = actions.Saving
pub type Outcome = sending.Outcome
pub type QueryFailure = reporting.QueryFailure
pub type ReleaseError = releases.ReleaseError
pub type Interval = schedule.Interval

// The app provides this, and calls it from its queries, so the app chooses every host.
pub port Archive {
  // Returns all of the archive's records that may match, old and new. It may return more, since the
  // filters are applied again. The time limit is the watch's own.
  search(host: Host, search: Search) dials host within forever -> found(List<Record>) | failed(Text)
}

// Asks one archive, usually by `search => Archive.search("archive.example", search)`.
pub type Query = later fn(Search) -> Archive.search

// A saved search, with its schedule and its actions.
pub data Watch {
  search: Search,
  interval: Interval,
  queries: List<Query>,
  notify: later fn(Notice) -> Delivery,
  // Keeps the history for the next `Watcher.add`. Don't return `:saved` until it's durable. If a
  // write that timed out can still land later, as over a network, have the store refuse one whose
  // `revision` is lower than the one that it holds.
  save: later fn(History) -> Saving,
  timeout: Interval = 1m,             // This is for each call of an action.
  notice_limit: NoticeLimit? = none,  // A run with more reports than this sends several notices.
} where not queries.is_empty(), "a watch needs a query"

// How one run of a search went. A failed query is identified by its position in `Watch.queries`.
pub data Run {
  name: Text,
  outcome: Outcome,
  failed_queries: List<(Size, QueryFailure)>,
  new_likely_copies: Size = 0,  // How many the history lists that it didn't before this run.
  // If the outcome is a failure, this counts the reports in the notices that were delivered.
  reported_before_failure: Size = 0,
}

Run is Shown {
  fn text(self) -> Text {
    var text = "{@name}: {@outcome}"
    if @reported_before_failure > 0 {
      text.add("; reported {@reported_before_failure.with_noun("record", "records")} before that")
    }

    if @new_likely_copies > 0 {
      text.add("; held back {@new_likely_copies.with_noun("likely copy", "likely copies")}")
    }

    for (at, failure) in @failed_queries { text.add("; query {at} {failure}") }
    text
  }
}

pub data NameTaken { name: Text }

NameTaken is Shown {
  fn text(self) -> Text { "a search named {@name} is already being watched" }
}

pub type Watcher { entries: List<Entry> }

type Entry {
  watch: Watch,
  history: History,
  last_run: Moment?,
  finished: Run? = none,  // This is where a task leaves its result for `run_due`.
}

// Calls `body` with an empty watcher. The actions that are added to it last until `body` returns.
pub fn with_watcher<R: Owned, E>(body: scope fn(edit Watcher) -> R fails E) -> R fails E {
  runs.keeping(() => {
    var watcher = Watcher { entries: [] }
    body(edit watcher)
  })
}

// Pass the history that was last saved, or `History()` for a new search. A new search is due at
// once, and an old one carries on with its schedule.
pub fn Watcher.add(edit self, take watch: Watch, take history: History)
    fails NameTaken | BadVariant {
  if @position(watch.search.name) is not none { fail NameTaken { name: watch.search.name } }
  check_variants(watch.search.name, watch.search.variants)
  last_run = history.answered_at
  @entries.push(Entry { watch, history, last_run })
}

// Stops watching a search, and returns its history. To edit a search, add it again with that.
pub fn Watcher.remove(edit self, name: Str) -> History? {
  @entries.remove(try @position(name)).history
}

pub fn Watcher.history(self, name: Str) -> read History? { @entries[try @position(name)].history }

// Overrules a guess in a search's `likely_copies`, so that the next run that finds the record
// reports it. This saves the history, and changes nothing if it fails.
pub fn Watcher.release(edit self, name: Str, archive: Str, id: Str) fails ReleaseError
    uses Clock, tasks {
  edit entry = @entries[@position(name) else fail :unknown_search]

  // A stop mustn't prevent the save that undoes one whose fate isn't known.
  as_cleanup(
    () => release_copy(
      edit entry.history,
      :id(archive, id),
      Clock.now(),
      history => act(entry.watch.timeout, () => entry.watch.save(history)),
    )
  )
}

fn Watcher.position(self, name: Str) -> Int? {
  @entries.find_where(entry => entry.watch.search.name == name)
}

// Runs each search that's due, and returns once they've all ended. `max_at_once` keeps a large
// watcher from flooding an archive.
//
// After a cancel, a search that's still querying is left out of the result, and stays due.
pub fn Watcher.run_due(edit self, max_at_once: Int = 8) -> List<Run> uses Clock, tasks {
  require max_at_once >= 1

  now = Clock.now()
  tasks.each(edit @entries, max_at_once, (_, edit entry) => {
    if entry.time_until_due(now) == 0s { entry.finished = entry.run() }
  })

  var finished = List<Run>()
  for edit entry in @entries {
    if entry.finished.take() is some(run) { finished.push(run) }
  }

  finished
}

// Runs the searches on their schedules until the task is canceled or reaches its deadline.
// `on_run` is where an app logs failures.
pub fn Watcher.run<E>(edit self, max_at_once: Int = 8, on_run: fn(Run) fails E) fails E
    uses Clock, tasks {
  require max_at_once >= 1

  loop {
    for run in @run_due(max_at_once) { on_run(run) }

    // A sleep doesn't notice the clock being set or the machine being suspended, so it's kept
    // short.
    now = Clock.now()
    var pause = 1m
    for entry in @entries { pause = min(pause, entry.time_until_due(now)) }
    if tasks.sleep(pause) is not :woke { return }
  }
}

fn Entry.time_until_due(self, now: Moment) -> Duration {
  time_until_due(@last_run, @watch.interval, now)
}

// Returns none if it's canceled before the queries have ended.
fn Entry.run(edit self) -> Run? {
  claim before ask(_, search, timeout) {
    search == old @watch.search and timeout == old @watch.timeout
  }

  claim before report_news(history, search, answers, _, limit, _, _, _) {
    identical(history, old @history)
      and search == old @watch.search
      and limit == old @watch.notice_limit
      and answers.size == old @watch.queries.size
  }

  claim if report_news never called { identical(@history, old @history) and result is none }

  now = Clock.now()
  answers = tasks.map(@watch.queries, query => ask(query, @watch.search, @watch.timeout))
  if tasks.is_canceled() { return none }

  logged = @history.reports.size
  was_listed = Set.of(@history.likely_copies.map(held => id_mark(held.record)))

  // A shutdown between saving a notice and sending it would lose it, so these get time to finish.
  @last_run = now
  outcome = as_cleanup(
    () => report_news(
      edit @history,
      @watch.search,
      answers,
      now,
      @watch.notice_limit,
      history => act(@watch.timeout, () => @watch.save(history)),
      notice => tasks.cancel_when(
        () => act(@watch.timeout, () => @watch.notify(notice)),
        wait_for_last_second,
      ),
      is_past_stop,
    )
  )

  var failed_queries = List<(Size, QueryFailure)>()
  for at, answer in answers {
    if answer is :lost(failure) { failed_queries.push((at, failure)) }
  }

  new_likely_copies = @history.likely_copies.count(held => not was_listed.has(id_mark(held.record)))
  delivered = @history.reports[logged..].count(report => report.is_confirmed)
  Run {
    name: @watch.search.name,
    outcome,
    failed_queries,
    new_likely_copies,
    reported_before_failure: if outcome is :reported(_) { 0 } else { delivered },
  }
}

// Calls a store or a notifier, which may compute for a while and never wait.
fn act<R>(timeout: Duration, action: fn() -> R) -> R {
  answer = tasks.limit_waits(timeout, action)
  give_way_now()
  answer
}

// A cleanup doesn't count as canceled, but it only has five seconds left once its task is stopped.
fn is_past_stop() -> Bool {
  give_way_now()  // A stop from another task only arrives at a wait.
  tasks.deadline_left() <= 5s
}

// Cleanups only last five seconds past a stop. The notifier mustn't use them all, since the save
// that follows is what has an undelivered notice tried again after a restart.
fn wait_for_last_second() {
  // A stop can come at any time, and doesn't wake a sleep in a cleanup.
  while tasks.deadline_left() > 1s {
    if tasks.sleep(min(tasks.deadline_left() - 1s, 1s)) is not :woke { return }
  }
}

fn ask(query: Query, search: Search, timeout: Duration) -> Answer {
  // A query that ran out of time may return some records all the same, and those don't count.
  claim last run_query returned ending and match ending {
    :whole(:found(records)) => result == :found(records)
    :whole(:failed(_) | :malformed) => result is :lost(:failed(_))
    else => result == :lost(:timed_out)
  }

  :whole(whole) = run_query(query, search, timeout) else return :lost(:timed_out)
  match whole {
    :found(found) => :found(found)
    :failed(why) => :lost(:failed(why))
    :malformed => :lost(:failed("the archive's answer was malformed"))
    :timed_out | :canceled => :lost(:timed_out)
  }
}

// A claim can't name the calls of `tasks.within`, so they go through this.
fn run_query(query: Query, search: Search, timeout: Duration) -> tasks.Within<Archive.search> {
  tasks.within(timeout, () => query(search))
}

// Returns the decade that `year` is in, such as 1840 to 1849.
pub fn decade(year: time.Year) -> Years { searches.decade(year) }

// Returns a key that's the same for names that differ only in case, accents, spacing or
// punctuation. Keys can change with Unicode's tables, so store the name and not its key.
pub fn name_key(name: Str) -> Text { names.name_key(name) }
