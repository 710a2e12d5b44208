// Saves and sends a run's notices, one after another.

import ./actions { Delivery, Notice, NoticeLimit, Saving, check_stop, send, store }
import ./history { History }
import ./pacing { copy_list }
import ./proposals { Proposal }
import ./sending_specs {
  has_delivered, has_logged_what_was_sent, has_saved_for, is_complete, is_how_sending_ended,
  leaves_the_rest_unseen, was_saved_last,
}

pub type Outcome =
  | reported(Size)  // The user was told of this many records.
  | nothing_new
  | no_answer  // Every query failed or timed out.
  | not_delivered(Text)
  | unconfirmed(Text)  // The user may or may not have been told.
  | not_saved(Text)    // No notice is sent until it has been saved, but a later save can fail too.

Outcome is Shown {
  fn text(self) -> Text {
    match self {
      :reported(count) => "reported {count.with_noun("record", "records")}"
      :nothing_new => "nothing new"
      :no_answer => "no archive answered"
      :not_delivered(why) => "the notice wasn't delivered: {why}"
      :unconfirmed(why) => "the notice may not have arrived: {why}"
      :not_saved(why) => "the history wasn't saved: {why}"
    }
  }
}

const stopped = Outcome.not_delivered("the watcher was stopped")

// Sends the proposal's new reports, until a notice fails or the watcher is stopped. `history` gains
// those that the user may have been told of.
internal fn send_notices(
  edit history: History,
  take proposal: Proposal,
  limit: NoticeLimit?,
  save: fn(History) -> Saving,
  notify: fn(Notice) -> Delivery,
  is_stopping: fn() -> Bool,
) -> Outcome {
  proved require identical(history, proposal.start)
  proved require history.reports.size == proposal.told < proposal.history.reports.size
  spec proposed = old proposal.history
  spec search = old proposal.search
  spec results = old proposal.results

  // `report_news` has the rules for a whole run. These are the parts that its proof needs from
  // here.
  claim before send(notice, _) {
    last store(stored, _) returned :saved
      and stored.is_sound(old history, search, results, old proposal.now)
      and every report in notice.reports { not (old history).recognizes(report.record) }
  }

  claim history.is_sound(old history, search, results, old proposal.now)
  claim has_logged_what_was_sent(history.reports, old history.reports, limit)
  claim leaves_the_rest_unseen(history, proposed) and history.keeps_ties(proposed, results)
  claim is_how_sending_ended(result, limit)
  claim if is_complete(result) { history.leaves_nothing_out(old history, search, results) }
  claim if result is :reported(_) {
    history.is_confirmed_form_of(proposed, old history.reports.size, proposed.reports.size)
  }

  claim if result is :unconfirmed(_) { was_saved_last(history) }
  claim history.revision >= proposed.revision
  claim every store(stored, _) returned _ { stored.revision <= history.revision }

  first = history.reports.size
  size = proposal.history.reports.size
  room = limit else size - first
  total = (size - first).ceil_div(room)
  for number in 1..total + 1 {
    invariant proposal.told == min(first + (number - 1) * room, size)
    invariant (proposal.told < size) == (number <= total)
    invariant identical(history, old history) and proposal.continues(old proposal)
    invariant has_delivered(number - 1, total, proposal.told, old proposal, limit)
    invariant has_saved_for(number - 1, proposal.history.revision)

    end = proposal.told + min(room, size - proposal.told)
    reports = copy_list(proposal.history.reports[proposal.told..end])
    prove reports == (old proposal.history.reports)[proposal.told..end]
    notice = Notice { search: copy proposal.search, reports, number, total }

    partway = save_up_to(end, history, edit proposal, save, is_stopping) catch failure {
      proposal.apply_up_to(proposal.told, edit history)
      return failure
    }

    prove every report in notice.reports { not history.recognizes(report.record) }
    match send(notice, notify) {
      :delivered => proposal.confirm(end)
      :not_delivered(why) => {
        proposal.apply_up_to(proposal.told, edit history)
        return :not_delivered(why)
      }
      :unknown(why) => {
        // The notice stays unconfirmed, so the run ends with the very history that it just saved.
        history = partway else proposal.into_history()
        return :unconfirmed(why)
      }
    }
  }

  history = proposal.into_history()
  :reported(size - first)
}

// Saves a history whose log ends at `end`, unless there's been a stop. A notice that a stop cut
// short would never be sent again, so it's left for a later run.
//
// Returns what was saved, or none if that was the proposal's own history, which isn't copied.
fn save_up_to(
  end: Size,
  start: History,
  edit proposal: Proposal,
  save: fn(History) -> Saving,
  is_stopping: fn() -> Bool,
) -> History? fails Outcome {
  proved require identical(start, proposal.start),
    proposal.told < end <= proposal.history.reports.size

  if check_stop(is_stopping) { fail stopped }
  if proposal.told > start.reports.size { proposal.raise_revision() }

  if end == proposal.history.reports.size {
    if store(proposal.history, save) is :not_saved(why) { fail :not_saved(why) }
    return none
  }

  var partway = start.paced_copy()
  proposal.apply_up_to(end, edit partway)

  // That can take seconds.
  if check_stop(is_stopping) { fail stopped }
  if store(partway, save) is :not_saved(why) { fail :not_saved(why) }
  partway
}
