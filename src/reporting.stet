// Turns the answers to one run of a search into its notices, and a change to its history.

import ./actions { Delivery, Notice, NoticeLimit, Saving, check_stop, send, store }
import ./history {
  History, chain_is_seen, is_all_new, is_chain, is_fresh, seen_is_learned, ties_are_remembered,
}
import ./marks { Results, Sighting, id_mark }
import ./pacing { extend_list }
import ./proposals { propose }
import ./records { Record }
import ./searches { Search, satisfies }
import ./sending { Outcome, send_notices }
import ./sending_specs {
  ends_with_notice, follows_no_failure, has_logged_what_was_sent, is_complete, is_how_sending_ended,
  keeps_to_limit, leaves_the_rest_unseen, was_saved_last,
}

pub type Answer = found(List<Record>) | lost(QueryFailure)
pub type QueryFailure = failed(Text) | timed_out

QueryFailure is Shown {
  fn text(self) -> Text {
    if self is :failed(why) { "failed: {why}" } else { "timed out" }
  }
}

// Reports the new matches in `answers`, in as few notices as `limit` allows. The first notice that
// isn't saved and delivered ends the run, and so does a stop that comes before one is saved.
//
// Each is saved as unconfirmed just before it's sent. So a crash at any point may leave one notice
// that the user never got, which the log shows, but can't lead to a record being sent twice.
//
// The rules of a run are all claimed here, and not just by its helpers, since this is what the
// watcher calls. A helper's claim would say nothing about the steps before and after it.
pub fn report_news(
  edit history: History,
  search: Search,
  answers: [Answer],
  now: Moment,
  limit: NoticeLimit?,
  save: fn(History) -> Saving,
  notify: fn(Notice) -> Delivery,
  is_stopping: fn() -> Bool,
) -> Outcome {
  spec logged = old history.reports
  spec known = old history.repeats
  spec unsent = old history.unsent
  spec listed = old history.likely_copies

  // A failed query adds nothing, even beside one that answers.
  claim if answers.all(answer => answer is :lost(_)) {
    identical(history, old history) and send never called and store never called
  }

  claim every at in known.size..history.repeats.size {
    was_found_or_kept(history.repeats[at].record, answers, unsent)
  }

  claim every kept in history.unsent { was_found_or_kept(kept.record, answers, unsent) }

  // Each report satisfies the search, and has a record as an archive gave it, with true reasons.
  claim before send(notice, _) {
    every report in notice.reports { satisfies(report.record, search) }
  }

  claim before send(notice, _) {
    notice.search == search and not notice.reports.is_empty() and every report in notice.reports {
      was_found(report.record, answers) and is_fresh(report, search, now)
    }
  }

  // Nothing in a notice repeats the log or an earlier notice, or an id, a spelling or a year that's
  // been learned.
  claim before send(notice, _) {
    every report in notice.reports { not (old history).is_surely_seen(report.record) }
  }

  claim before send(_, _) {
    last store(stored, _) returned :saved
      and is_all_new(stored.reports, logged.size)
      and stored.tells_apart(logged.size)
  }

  // Nor is it linked to one of those by this run's answers or by the records of failed notices,
  // through however many corrections.
  claim before send(notice, _) {
    every chain: List<Sighting> {
      if is_known_chain(chain, answers, unsent) and (old history).is_surely_seen(chain[0].record) {
        every report in notice.reports { report.record != chain[chain.size - 1].record }
      }
    }
  }

  // The notices are numbered in order and keep to the limit, and none follows a failure.
  claim before send(notice, _) {
    notice.number == send.calls.size + 1 and notice.number <= notice.total
  }

  claim before send(notice, _) { keeps_to_limit(notice, limit) }
  claim before send(notice, _) { follows_no_failure(notice) }

  // A stop costs no record, since each notice is only begun after a check that there's been none.
  claim before store(stored, _) {
    if any at in logged.size..stored.reports.size { not stored.reports[at].is_confirmed } {
      last check_stop returned false and check_stop.calls.size > send.calls.size
    }
  }

  // The log that's saved ends with the notice, so a crash doesn't cost the user any later one.
  claim before send(notice, _) {
    last store(stored, _) returned :saved
      and ends_with_notice(stored.reports, logged, notice, limit)
  }

  // The log gains exactly what the user may have been told.
  claim logged.is_prefix_of(history.reports)
  claim has_logged_what_was_sent(history.reports, logged, limit)

  // Whatever the limit is, a run that's delivered ends with the history that it proposed.
  claim if result is :reported(_) {
    any propose returned proposal {
      history.is_confirmed_form_of(proposal.history, logged.size, proposal.history.reports.size)
    }
  }

  // No match is missed. A record that's been seen is in the log, or leads back to one that is.
  claim if is_complete(result) {
    every record: Record {
      if was_found(record, answers) and satisfies(record, search) {
        history.has_seen(record) or history.holds_back(record, search)
      }
    }
  }

  // So a notice that wasn't delivered is made again when its records are next found.
  claim every send(notice, _) returned delivery {
    if delivery is :not_delivered(_) {
      every report in notice.reports { not history.has_seen(report.record) }
    }
  }

  // So are those that the run didn't get to.
  claim every propose returned proposal {
    every at in history.reports.size..proposal.history.reports.size {
      not history.has_seen(proposal.history.reports[at].record)
    }
  }

  // Nothing is forgotten, and each new repeat has the time of this run.
  claim history.remembers_all(old history) and history.keeps_traces(old history)
  claim history.repeats.size >= known.size and history.repeats[..known.size] == known
  claim every at in known.size..history.repeats.size { history.repeats[at].at == now }

  // Of all that the archives returned, only what the unsent notices covered is kept for later.
  claim every kept in history.unsent {
    was_kept(kept.record, unsent)
      or any propose returned proposal { proposal.history.has_id_of(kept) }
  }

  claim if is_complete(result) {
    every kept in history.unsent { was_kept(kept.record, unsent) }
  }

  // A record's new id, spelling or year is learned, whatever becomes of the notice.
  claim every record: Record {
    if was_found(record, answers) and history.has_seen(record) { history.knows_all_of(record) }
  }

  // A match's id, spelling and year are remembered together, however often its notice fails, unless
  // it was held back on a guess.
  claim every record: Record {
    if was_found(record, answers) and satisfies(record, search) {
      history.remembers_tie(record)
        or any propose returned proposal { proposal.history.holds_back(record, search) }
    }
  }

  claim every kept in unsent { history.remembers_tie(kept.record) }

  // A copy is only listed if it says no more than is known for a report that stays in the log.
  claim every held in history.likely_copies {
    listed.has(held)
      or (was_found(held.record, answers)
        and satisfies(held.record, search)
        and history.is_likely_copy(held.record, held.report, search))
  }

  // That also holds of what a crash between two notices would leave.
  claim before send(_, _) {
    last store(stored, _) returned :saved and every held in stored.likely_copies {
      listed.has(held) or stored.is_likely_copy(held.record, held.report, search)
    }
  }

  // It leaves the list just when its id becomes that of a report or a repeat.
  claim every held in listed {
    history.knows_id_of(held.record) or history.lists_copy(id_mark(held.record))
  }

  claim if result is not :no_answer {
    every held in history.likely_copies { not history.knows_id_of(held.record) }
  }

  // No run undoes a release, or gives a fuller copy a note that isn't true.
  claim history.released == old history.released
  claim before send(_, _) {
    last store(stored, _) returned :saved
      and every at in logged.size..stored.reports.size { stored.has_fair_copy_note(at, search) }
  }

  // A run only gives up for the reason that it gives.
  claim match result {
    :nothing_new => send never called
    :no_answer => answers.all(answer => answer is :lost(_))
    else => is_how_sending_ended(result, limit)
  }

  // Unless a save failed, a restart starts from just this history.
  claim if result is not :no_answer | :not_saved(_) { was_saved_last(history) }

  // Whatever failed, the last save that's tried has the log that the run ends with. So a report
  // that surely wasn't sent is always withdrawn, and a save that lands late can be told from a
  // newer one.
  claim if result is not :no_answer {
    last store(stored, _) returned _ and stored.reports == history.reports
  }

  claim before store(stored, _) {
    every store(earlier, _) returned _ { stored.revision >= earlier.revision + 1us }
  }

  // No save forgets a record, or could be taken for one from an earlier run.
  claim before store(stored, _) {
    stored.remembers_all(old history)
      and stored.answered_at == now
      and stored.revision >= max(old history.revision + 1ms, now)
  }

  if answers.all(answer => answer is :lost(_)) { return :no_answer }
  history.note_answer(now)

  // Corrections are kept even if the notice fails, since the next answer may no longer show them.
  results = learn_from(answers, edit history, now)

  proposal = propose(history, search, results, now)
  if proposal.history.reports.size == history.reports.size {
    history = proposal.into_history()
    return if store(history, save) is :not_saved(why) { :not_saved(why) } else { :nothing_new }
  }

  spec proposed = proposal.history
  outcome = send_notices(edit history, proposal, limit, save, notify, is_stopping)
  prove leaves_the_rest_unseen(history, proposed)
  proof seen_is_learned(history, results)
  proof ties_are_remembered(history, proposed, results)

  if outcome is :unconfirmed(_) { return outcome }

  // This follows a save that failed too. It may have landed all the same, and a restart would then
  // take its reports as sent.
  history.raise_revision()
  if store(history, save) is :not_saved(why) and outcome is not :not_saved(_) {
    return :not_saved(why)
  }

  outcome
}

// Learns the corrections in the answers, and returns the records that the run compares.
fn learn_from(answers: [Answer], edit history: History, now: Moment) -> Results {
  // No correction can make a record new again if it was surely seen, or is linked to one that was.
  claim every record: Record {
    if (old history).is_surely_seen(record) { history.recognizes(record) }
  }

  claim every chain: List<Sighting> {
    if is_known_chain(chain, answers, old history.unsent)
        and (old history).is_surely_seen(chain[0].record) {
      history.recognizes(chain[chain.size - 1].record)
    }
  } by {
    chain_is_seen(history, result, chain, chain.size - 1)
  }

  claim every at, kept in history.unsent { result.sightings[result.found_count + at] == kept }

  results = Results(records_found(answers), history.unsent)
  history.follow_corrections(results, now)
  results
}

fn records_found(answers: [Answer]) -> List<Record> {
  claim every record: Record { result.has(record) == was_found(record, answers) }

  var found = List<Record>()
  for answer in answers {
    if answer is :found(records) { extend_list(edit found, records) }
  }

  found
}

spec fn was_found(record: Record, answers: [Answer]) -> Bool {
  any answer in answers { answer is :found(records) and records.has(record) }
}

spec fn was_kept(record: Record, unsent: [Sighting]) -> Bool {
  any kept in unsent { kept.record == record }
}

spec fn was_found_or_kept(record: Record, answers: [Answer], unsent: [Sighting]) -> Bool {
  was_found(record, answers) or was_kept(record, unsent)
}

spec fn is_known_chain(chain: [Sighting], answers: [Answer], unsent: [Sighting]) -> Bool {
  chain.size > 0
    and is_chain(chain)
    and every link in chain { was_found_or_kept(link.record, answers, unsent) }
}
