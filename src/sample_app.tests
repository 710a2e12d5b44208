// An app with one search, for the tests of whole runs that need no watcher.

import ./actions { Delivery, Notice, NoticeLimit }
import ./entries { Report }
import ./history { History }
import ./marks { id_mark }
import ./records { Record }
import ./releases { release_copy }
import ./reporting { Answer, report_news }
import ./searches { Search }
import ./sending { Outcome }

pub data App {
  search: Search = Search { name: "anyone" },
  limit: NoticeLimit? = none,
  now: Moment = Moment.epoch(),
  interval: Duration = 0s,  // This much time passes before each run.
  history: History = History(),
  disk: History = History(),
  saves: List<History> = [],   // What the last run gave the store, whether or not it was saved.
  notices: List<Notice> = [],  // What the last run gave the notifier, whether or not it arrived.
  inbox: List<Text> = [],      // The `names_in` each notice of any run that may have arrived.
}

// What goes wrong in one run.
pub data Faults {
  delivery: Delivery = :delivered,
  delivered_first: Int = 0,        // This many notices are delivered before `delivery` applies.
  saves_before_full: Int? = none,  // Saves fail once this many have succeeded.
  unanswered_save: Int? = none,    // The save with this number reaches the disk, but seems to fail.
  checks_before_stop: Int? = none,
}

pub const bounce = Faults { delivery: :not_delivered("down") }
pub const no_reply = Faults { delivery: :unknown("no reply") }
pub const full_disk = Faults { saves_before_full: 0 }

pub fn App.run(edit self, answers: [Answer], faults: Faults = Faults {}) -> Outcome {
  @now += @interval
  @saves.clear()
  @notices.clear()

  var checks = 0
  outcome = report_news(
    edit @history,
    @search,
    answers,
    @now,
    @limit,
    history => {
      @saves.push(history)
      if faults.saves_before_full is some(most) and @saves.size > most {
        return :not_saved("disk full")
      }

      @disk = history
      if @saves.size == faults.unanswered_save { :not_saved("no reply") } else { :saved }
    },
    notice => {
      @notices.push(notice)
      delivery: Delivery = if @notices.size > faults.delivered_first {
        faults.delivery
      } else {
        :delivered
      }

      if delivery is not :not_delivered(_) { @inbox.push(names_in(notice)) }
      delivery
    },
    () => {
      checks += 1
      faults.checks_before_stop is some(most) and checks > most
    },
  )

  // With no limit, a run needs at most one save before its notice, and one after.
  expect @limit is not none or @saves.size <= 2
  outcome
}

pub fn names_in(notice: Notice) -> Text {
  notice.reports.map(report => report.record.given_names).join(" and ")
}

// Returns the reports in the last run's notices.
pub fn App.sent(self) -> List<Report> { @notices.flat_map(notice => notice.reports) }

// Runs with one archive's answer, and returns the records in that run's notices.
pub fn App.news_in(edit self, found: [Record], faults: Faults = Faults {}) -> List<Record> {
  _ = @run([:found(found)], faults)
  @sent().map(report => report.record)
}

pub fn App.having_reported(take self, record: Record) -> App {
  expect @news_in([record]) == [record]
  self
}

pub fn App.restart(edit self) { @history = History.from_json(@disk.to_json()) }

pub fn App.release(edit self, record: Record) {
  release_copy(edit @history, id_mark(record), @now, history => {
    @disk = history
    :saved
  })
}
