// Turns the answers to one run of a search into at most one notice, and a change to its history.

import ./history { History, Report, is_all_new }
import ./marks { Results }
import ./records { Record }
import ./searches { Search, satisfies }

pub type Answer = found(List<Record>) | lost(QueryFailure)
pub type QueryFailure = failed(Text) | timed_out

QueryFailure is Shown {
  fn text(self) -> Text {
    if self is :failed(why) { "failed: {why}" } else { "timed out" }
  }
}

// What the user is told. It has at least one report.
pub data Notice { search: Search, reports: List<Report> }

// A notifier's result. Return `not_delivered` only if the user surely got nothing, since the
// records are then sent again at the next run. After `unknown` they aren't.
pub type Delivery = delivered | not_delivered(Text) | unknown(Text)

pub type Saving = saved | not_saved(Text)

pub type Outcome =
  | reported(Size)  // The user was told of this many records.
  | nothing_new
  | no_answer  // Every query failed or timed out.
  | not_delivered(Text)
  | unconfirmed(Text)  // The user may or may not have been told.
  | not_saved(Text)    // No notice is sent until it has been saved, but a later save can fail too.

Outcome is Shown {
  fn text(self) -> Text {
    match self {
      :reported(count) => "reported {count.with_noun("record", "records")}"
      :nothing_new => "nothing new"
      :no_answer => "no archive answered"
      :not_delivered(why) => "the notice wasn't delivered: {why}"
      :unconfirmed(why) => "the notice may not have arrived: {why}"
      :not_saved(why) => "the history wasn't saved: {why}"
    }
  }
}

// Reports the new matches in `answers`.
//
// They're saved as unconfirmed before they're sent. So a crash at any point may leave a report that
// the user never got, which the log shows, but can't lead to a second notice.
pub fn report_news(
  edit history: History,
  search: Search,
  answers: [Answer],
  now: Moment,
  save: fn(History) -> Saving,
  notify: fn(Notice) -> Delivery,
) -> Outcome {
  spec logged = old history.reports

  claim if answers.all(answer => answer is :lost(_)) {
    identical(history, old history) and send never called and store never called
  }

  claim before send(notice, _) {
    every report in notice.reports { satisfies(report.record, search) }
  }

  claim before send(notice, _) { is_all_new(logged + notice.reports, logged.size) }
  claim before send(notice, _) {
    last store(stored, _) returned :saved and stored.reports == logged + notice.reports
  }

  // The log gains exactly what the user may have been told.
  claim if succeeds { send.calls.size <= 1 }
  claim if send never called { history.reports == logged }
  claim every send(notice, _) returned delivery {
    match delivery {
      :delivered => history.reports == logged + notice.reports.map(confirmed)
      :unknown(_) => history.reports == logged + notice.reports
      :not_delivered(_) => history.reports == logged
    }
  }

  if answers.all(answer => answer is :lost(_)) { return :no_answer }
  history.note_answer(now)

  // Corrections are kept even if the notice fails, since the next answer may no longer show them.
  results = Results(answers.flat_map(records_in))
  history.follow_corrections(results, now)

  first = history.reports.size
  var proposed = history
  proposed.log_new_matches(search, results, now)
  if store(proposed, save) is :not_saved(why) { return :not_saved(why) }
  if proposed.reports.size == first { return :nothing_new }

  notice = Notice { search, reports: proposed.reports[first..] }
  outcome: Outcome = match send(notice, notify) {
    :delivered => {
      proposed.confirm_from(first)
      history = proposed
      :reported(notice.reports.size)
    }
    :unknown(why) => {
      history = proposed
      return :unconfirmed(why)
    }
    :not_delivered(why) => :not_delivered(why)
  }

  if store(history, save) is :not_saved(why) { :not_saved(why) } else { outcome }
}

spec fn confirmed(report: Report) -> Report { Report { ..report, is_confirmed: true } }

fn records_in(answer: Answer) -> List<Record> {
  match answer {
    :found(records) => records
    :lost(_) => []
  }
}

// A claim can't name the calls of a function parameter, so they go through these two.
fn send(notice: Notice, notify: fn(Notice) -> Delivery) -> Delivery { notify(notice) }
fn store(history: History, save: fn(History) -> Saving) -> Saving { save(history) }
