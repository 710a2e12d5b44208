// Reruns saved searches of genealogy archives, and reports only the records that are new.

pub module

import net { Host }
import runs
import tasks
import time
import ./src/actions
import ./src/entries
import ./src/history
import ./src/names
import ./src/records
import ./src/releases
import ./src/reporting
import ./src/schedule
import ./src/searches
import ./src/sending
import ./src/variants { check_variants }
import ./src/watching { WatchedSearch }

pub type Record = records.Record
pub type Id = records.Id
pub type Event = records.Event
pub type Date = records.Date

pub type Search = searches.Search
pub type Years = searches.Years
pub type Reason = searches.Reason
pub type BadVariant = variants.BadVariant
pub type VariantProblem = variants.VariantProblem

pub type History = history.History
pub type Report = entries.Report
pub type Repeat = entries.Repeat
pub type Recognition = entries.Recognition
pub type LikelyCopy = entries.LikelyCopy

pub type Notice = actions.Notice
pub type NoticeLimit = actions.NoticeLimit
pub type Delivery = actions.Delivery
pub type Saving = actions.Saving
pub type Outcome = sending.Outcome
pub type QueryFailure = reporting.QueryFailure
pub type ReleaseError = releases.ReleaseError
pub type Interval = schedule.Interval

// The app provides this, and calls it from its queries, so the app chooses every host.
pub port Archive {
  // Returns all of the archive's records that may match, old and new. It may return more, since the
  // filters are applied again. The time limit is the watch's own.
  search(host: Host, search: Search) dials host within forever -> found(List<Record>) | failed(Text)
}

// Asks one archive, usually by `search => Archive.search("archive.example", search)`.
pub type Query = later fn(Search) -> Archive.search

// A saved search, with its schedule and its actions.
pub data Watch {
  search: Search,
  interval: Interval,
  queries: List<Query>,
  notify: later fn(Notice) -> Delivery,
  // Keeps the history for the next `Watcher.add`. Don't return `:saved` until it's durable. If a
  // write that timed out can still land later, as over a network, have the store refuse one whose
  // `revision` is lower than the one that it holds.
  save: later fn(History) -> Saving,
  timeout: Interval = 1m,             // This is for each call of an action.
  notice_limit: NoticeLimit? = none,  // A run with more reports than this sends several notices.
} where not queries.is_empty(), "a watch needs a query"

// How one run of a search went. A failed query is identified by its position in `Watch.queries`.
pub data Run {
  name: Text,
  outcome: Outcome,
  failed_queries: List<(Size, QueryFailure)>,
  new_likely_copies: Size = 0,  // How many the history lists that it didn't before this run.
  // If the outcome is a failure, this counts the reports in the notices that were delivered.
  reported_before_failure: Size = 0,
}

Run is Shown {
  fn text(self) -> Text {
    var text = "{@name}: {@outcome}"
    if @reported_before_failure > 0 {
      text.add("; reported {@reported_before_failure.with_noun("record", "records")} before that")
    }

    if @new_likely_copies > 0 {
      text.add("; held back {@new_likely_copies.with_noun("likely copy", "likely copies")}")
    }

    for (at, failure) in @failed_queries { text.add("; query {at} {failure}") }
    text
  }
}

pub data NameTaken { name: Text }

NameTaken is Shown {
  fn text(self) -> Text { "a search named {@name} is already being watched" }
}

pub type Watcher { searches: List<WatchedSearch> }

// Calls `body` with an empty watcher. The actions that are added to it last until `body` returns.
pub fn with_watcher<R: Owned, E>(body: scope fn(edit Watcher) -> R fails E) -> R fails E {
  runs.keeping(() => {
    var watcher = Watcher { searches: [] }
    body(edit watcher)
  })
}

// Pass the history that was last saved, or `History()` for a new search. A new search is due at
// once, and an old one carries on with its schedule.
pub fn Watcher.add(edit self, take watch: Watch, take history: History)
    fails NameTaken | BadVariant {
  if @position(watch.search.name) is not none { fail NameTaken { name: watch.search.name } }
  check_variants(watch.search.name, watch.search.variants)
  @searches.push(WatchedSearch(watch, history))
}

// Stops watching a search, and returns its history. To edit a search, add it again with that.
pub fn Watcher.remove(edit self, name: Str) -> History? {
  @searches.remove(try @position(name)).history
}

pub fn Watcher.history(self, name: Str) -> read History? { @searches[try @position(name)].history }

// Overrules a guess in a search's `likely_copies`, so that the next run that finds the record
// reports it. This saves the history, and changes nothing if it fails.
pub fn Watcher.release(edit self, name: Str, archive: Str, id: Str) fails ReleaseError
    uses Clock, tasks {
  @searches[@position(name) else fail :unknown_search].release(archive, id)
}

fn Watcher.position(self, name: Str) -> Int? {
  @searches.find_where(watched => watched.watch.search.name == name)
}

// Runs each search that's due, and returns once they've all ended. `max_at_once` keeps a large
// watcher from flooding an archive.
//
// After a cancel, a search that's still querying is left out of the result, and stays due.
pub fn Watcher.run_due(edit self, max_at_once: Int = 8) -> List<Run> uses Clock, tasks {
  require max_at_once >= 1

  now = Clock.now()
  tasks.each(edit @searches, max_at_once, (_, edit watched) => {
    if watched.time_until_due(now) == 0s { watched.finished = watched.run() }
  })

  var finished = List<Run>()
  for edit watched in @searches {
    if watched.finished.take() is some(run) { finished.push(run) }
  }

  finished
}

// Runs the searches on their schedules until the task is canceled or reaches its deadline.
// `on_run` is where an app logs failures.
pub fn Watcher.run<E>(edit self, max_at_once: Int = 8, on_run: fn(Run) fails E) fails E
    uses Clock, tasks {
  require max_at_once >= 1

  loop {
    for run in @run_due(max_at_once) { on_run(run) }

    // A sleep doesn't notice the clock being set or the machine being suspended, so it's kept
    // short.
    now = Clock.now()
    var pause = 1m
    for watched in @searches { pause = min(pause, watched.time_until_due(now)) }
    if tasks.sleep(pause) is not :woke { return }
  }
}

// Returns the decade that `year` is in, such as 1840 to 1849.
pub fn decade(year: time.Year) -> Years { searches.decade(year) }

// Returns a key that's the same for names that differ only in case, accents, spacing or
// punctuation. Keys can change with Unicode's tables, so store the name and not its key.
pub fn name_key(name: Str) -> Text { names.name_key(name) }
