// Terms for claims about the notices that a run has sent, and the histories that it has saved.

import ./actions { Notice, NoticeLimit, check_stop, send, store }
import ./entries { Report }
import ./history { History, confirmed }
import ./proposals { Proposal }
import ./sending { Outcome }

// How many reports the run's earlier notices have, since each of those is full.
spec fn offset_of(notice: Notice, limit: NoticeLimit?) -> Int {
  if limit is some(most) { (notice.number - 1) * most } else { 0 }
}

spec fn has_at(log: [Report], start: Int, reports: [Report]) -> Bool {
  0 <= start and start + reports.size <= log.size and log[start..start + reports.size] == reports
}

// The notice isn't over the limit, and only has room to spare if it's the last.
internal spec fn keeps_to_limit(notice: Notice, limit: NoticeLimit?) -> Bool {
  match limit {
    some(most) =>
      notice.reports.size <= most and (notice.reports.size == most or notice.number == notice.total)
    none => notice.total == 1
  }
}

// No save has failed, and each earlier notice was delivered and gave the same total.
internal spec fn follows_no_failure(notice: Notice) -> Bool {
  store never returned :not_saved(_) and every send(earlier, _) returned delivery {
    delivery is :delivered and earlier.total == notice.total
  }
}

// The log has what was `logged` before the run, then its earlier notices, confirmed, and then this.
internal spec fn ends_with_notice(
  log: [Report],
  logged: [Report],
  notice: Notice,
  limit: NoticeLimit?,
) -> Bool {
  logged.is_prefix_of(log)
    and log.size == logged.size + offset_of(notice, limit) + notice.reports.size
    and has_at(log, logged.size + offset_of(notice, limit), notice.reports)
    and every send(earlier, _) returned _ {
      has_at(log, logged.size + offset_of(earlier, limit), earlier.reports.map(confirmed))
    }
}

// The first `count` of `total` notices have been delivered, and no other has been sent. They had
// the proposal's new reports before position `told`.
internal spec fn has_delivered(
  count: Int,
  total: Int,
  told: Int,
  proposal: Proposal,
  limit: NoticeLimit?,
) -> Bool {
  first = proposal.told
  send.calls.size == count
    and (every send(notice, _) returned delivery {
      delivery is :delivered
        and notice.number <= count
        and notice.total == total
        and first + offset_of(notice, limit) + notice.reports.size <= told
        and has_at(proposal.history.reports, first + offset_of(notice, limit), notice.reports)
        and offset_of(notice, limit) >= 0
    })
    and (count == 0
      or (last send(notice, _) returned :delivered
        and notice.number == count
        and notice.total == total
        and first + offset_of(notice, limit) + notice.reports.size == told))
}

// There's been a check for a stop for each of `count` notices, and each save so far has succeeded,
// with a revision that's no later than this one.
internal spec fn has_saved_for(count: Int, revision: Moment) -> Bool {
  check_stop.calls.size >= count
    and store never returned :not_saved(_)
    and (every store(stored, _) returned _ { stored.revision <= revision })
    and if count == 0 { store never called }
}

// The log is the earlier one, followed by exactly what the user may have been told.
internal spec fn has_logged_what_was_sent(
  log: [Report],
  earlier: [Report],
  limit: NoticeLimit?,
) -> Bool {
  (if send never called { log == earlier })
    and (every send(notice, _) returned delivery {
      start = earlier.size + offset_of(notice, limit)
      match delivery {
        :delivered => has_at(log, start, notice.reports.map(confirmed))
        :unknown(_) => has_at(log, start, notice.reports)
        :not_delivered(_) => log.size == start
      }
    })
    and (send never called
      or send returned :not_delivered(_)
      or (last send(notice, _) returned _
        and log.size == earlier.size + offset_of(notice, limit) + notice.reports.size))
}

// The reports that the run couldn't deliver, or didn't get to, haven't been seen.
internal spec fn leaves_the_rest_unseen(history: History, proposed: History) -> Bool {
  (every send(notice, _) returned delivery {
    if delivery is :not_delivered(_) {
      every report in notice.reports { not history.recognizes(report.record) }
    }
  })
    and every at in history.reports.size..proposed.reports.size {
      not history.recognizes(proposed.reports[at].record)
    }
}

internal spec fn was_saved_last(history: History) -> Bool {
  last store(stored, _) returned :saved and identical(stored, history)
}

internal spec fn is_how_sending_ended(outcome: Outcome, limit: NoticeLimit?) -> Bool {
  match outcome {
    :reported(count) => last send(notice, _) returned :delivered
      and notice.number == notice.total
      and count == offset_of(notice, limit) + notice.reports.size
    :not_delivered(_) => send returned :not_delivered(_)
      or (check_stop returned true
        and every send(notice, _) returned _ { notice.number < notice.total })
    :unconfirmed(_) => send returned :unknown(_)
    :not_saved(_) => store returned :not_saved(_)
    :nothing_new | :no_answer => false
  }
}

// The user has been told, or may have been, of all that the run had to report.
internal spec fn is_complete(outcome: Outcome) -> Bool {
  outcome is :reported(_) | :nothing_new
    or (outcome is :unconfirmed(_)
      and last send(notice, _) returned _
      and notice.number == notice.total)
}
