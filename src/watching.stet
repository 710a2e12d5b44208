// Runs one watched search, by calling the app's queries, store and notifier.

import tasks
import ../genwatch { Archive, Query, Run, Watch }
import ./actions { Delivery, Notice, Saving }
import ./history { History }
import ./marks { Mark, id_mark }
import ./pacing { give_way_now }
import ./releases { ReleaseError, release_copy }
import ./reporting { Answer, QueryFailure, report_news }
import ./schedule { time_until_due }
import ./searches { Search }
import ./sending { Outcome }
import ./stopping { has_stopped, within_notice_time }

pub type WatchedSearch {
  pub readonly watch: Watch,
  pub history: History,
  last_run: Moment?,
  pub finished: Run? = none,  // This is where a task leaves its result for `Watcher.run_due`.
}

pub fn WatchedSearch.new(take watch: Watch, take history: History) -> WatchedSearch {
  last_run = history.answered_at
  WatchedSearch { watch, history, last_run }
}

pub fn WatchedSearch.time_until_due(self, now: Moment) -> Duration {
  time_until_due(@last_run, @watch.interval, now)
}

// Returns none if it's canceled before the queries have ended.
pub fn WatchedSearch.run(edit self) -> Run? {
  claim before ask(_, search, timeout) {
    search == old @watch.search and timeout == old @watch.timeout
  }

  claim before report_news(history, search, answers, _, limit, _, _, _) {
    identical(history, old @history)
      and search == old @watch.search
      and limit == old @watch.notice_limit
      and answers.size == old @watch.queries.size
  }

  claim if report_news never called { identical(@history, old @history) and result is none }

  now = Clock.now()
  answers = tasks.map(@watch.queries, query => ask(query, @watch.search, @watch.timeout))
  if tasks.is_canceled() { return none }

  baseline = Baseline(@history)
  @last_run = now
  outcome = @report(answers, now)
  @summarize(outcome, answers, baseline)
}

fn ask(query: Query, search: Search, timeout: Duration) -> Answer {
  // A query that ran out of time may return some records all the same, and those don't count.
  claim last run_query returned ending and match ending {
    :whole(:found(records)) => result == :found(records)
    :whole(:failed(_) | :malformed) => result is :lost(:failed(_))
    else => result == :lost(:timed_out)
  }

  :whole(whole) = run_query(query, search, timeout) else return :lost(:timed_out)
  match whole {
    :found(found) => :found(found)
    :failed(why) => :lost(:failed(why))
    :malformed => :lost(:failed("the archive's answer was malformed"))
    :timed_out | :canceled => :lost(:timed_out)
  }
}

// A claim can't name the calls of `tasks.within`, so they go through this.
fn run_query(query: Query, search: Search, timeout: Duration) -> tasks.Within<Archive.search> {
  tasks.within(timeout, () => query(search))
}

// This outlasts a stop, for the reason that stopping.stet gives.
fn WatchedSearch.report(edit self, answers: [Answer], now: Moment) -> Outcome {
  as_cleanup(
    () => report_news(
      edit @history,
      @watch.search,
      answers,
      now,
      @watch.notice_limit,
      history => call_store(@watch, history),
      notice => call_notifier(@watch, notice),
      has_stopped,
    )
  )
}

pub fn WatchedSearch.release(edit self, archive: Str, id: Str) fails ReleaseError {
  // A stop mustn't prevent the save that undoes one whose fate isn't known.
  as_cleanup(
    () => release_copy(
      edit @history,
      :id(archive, id),
      Clock.now(),
      history => call_store(@watch, history),
    )
  )
}

fn call_store(watch: Watch, history: History) -> Saving {
  call_with_time_limit(watch.timeout, () => watch.save(history))
}

fn call_notifier(watch: Watch, notice: Notice) -> Delivery {
  within_notice_time(() => call_with_time_limit(watch.timeout, () => watch.notify(notice)))
}

fn call_with_time_limit<R>(timeout: Duration, action: fn() -> R) -> R {
  answer = tasks.limit_waits(timeout, action)
  give_way_now()  // The action may have computed for a while, and never waited.
  answer
}

// What a history had before a run, so that the run's own reports and likely copies can be counted.
type Baseline { report_count: Size, listed_ids: Set<Mark> }

fn Baseline.new(history: History) -> Baseline {
  listed_ids = Set.of(history.likely_copies.map(held => id_mark(held.record)))
  Baseline { report_count: history.reports.size, listed_ids }
}

fn WatchedSearch.summarize(
  self,
  take outcome: Outcome,
  answers: [Answer],
  baseline: Baseline,
) -> Run {
  var failed_queries = List<(Size, QueryFailure)>()
  for at, answer in answers {
    if answer is :lost(failure) { failed_queries.push((at, failure)) }
  }

  new_likely_copies =
    @history.likely_copies.count(held => not baseline.listed_ids.has(id_mark(held.record)))
  delivered = @history.reports[baseline.report_count..].count(report => report.is_confirmed)
  Run {
    name: @watch.search.name,
    outcome,
    failed_queries,
    new_likely_copies,
    reported_before_failure: if outcome is :reported(_) { 0 } else { delivered },
  }
}
