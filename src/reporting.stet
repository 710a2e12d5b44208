// Turns the answers to one run of a search into its notices, and a change to its history.

import ./actions { Delivery, Notice, NoticeLimit, Saving, check_stop, send, store }
import ./entries { LikelyCopy, Report }
import ./history {
  History, confirmed, chain_is_seen, confirming_keeps_proposal, partway_is_sound, seen_is_learned,
  listing_is_fair, matches_are_held, is_all_new, is_chain, is_fresh,
}
import ./marks { Mark, Results, Sighting, id_mark }
import ./pacing { copy_list, extend_list }
import ./records { Record }
import ./searches { Search, satisfies }

pub type Answer = found(List<Record>) | lost(QueryFailure)
pub type QueryFailure = failed(Text) | timed_out

QueryFailure is Shown {
  fn text(self) -> Text {
    if self is :failed(why) { "failed: {why}" } else { "timed out" }
  }
}

pub type Outcome =
  | reported(Size)  // The user was told of this many records.
  | nothing_new
  | no_answer  // Every query failed or timed out.
  | not_delivered(Text)
  | unconfirmed(Text)  // The user may or may not have been told.
  | not_saved(Text)    // No notice is sent until it has been saved, but a later save can fail too.

Outcome is Shown {
  fn text(self) -> Text {
    match self {
      :reported(count) => "reported {count.with_noun("record", "records")}"
      :nothing_new => "nothing new"
      :no_answer => "no archive answered"
      :not_delivered(why) => "the notice wasn't delivered: {why}"
      :unconfirmed(why) => "the notice may not have arrived: {why}"
      :not_saved(why) => "the history wasn't saved: {why}"
    }
  }
}

const stopped = Outcome.not_delivered("the watcher was stopped")

// Reports the new matches in `answers`, in as few notices as `limit` allows. The first notice that
// isn't saved and delivered ends the run, and so does a stop that comes before one is saved.
//
// Each is saved as unconfirmed just before it's sent. So a crash at any point may leave one notice
// that the user never got, which the log shows, but can't lead to a record being sent twice.
pub fn report_news(
  edit history: History,
  search: Search,
  answers: [Answer],
  now: Moment,
  limit: NoticeLimit?,
  save: fn(History) -> Saving,
  notify: fn(Notice) -> Delivery,
  is_stopping: fn() -> Bool,
) -> Outcome {
  spec logged = old history.reports
  spec known = old history.repeats
  spec unsent = old history.unsent
  spec listed = old history.likely_copies

  claim if answers.all(answer => answer is :lost(_)) {
    identical(history, old history) and send never called and store never called
  }

  claim before send(notice, _) {
    every report in notice.reports { satisfies(report.record, search) }
  }

  // Nothing in a notice repeats the log or an earlier notice, or an id, a spelling or a year that's
  // been learned.
  claim before send(notice, _) {
    every report in notice.reports { not (old history).is_surely_seen(report.record) }
  }

  claim before send(_, _) {
    last store(stored, _) returned :saved
      and is_all_new(stored.reports, logged.size)
      and stored.tells_apart(logged.size)
  }

  // Nor is it linked to one of those by this run's answers or by the records of failed notices,
  // through however many corrections.
  claim before send(notice, _) {
    every chain: List<Sighting> {
      if is_known_chain(chain, answers, unsent) and (old history).is_surely_seen(chain[0].record) {
        every report in notice.reports { report.record != chain[chain.size - 1].record }
      }
    }
  }

  // Each report has a record as an archive gave it, with true reasons.
  claim before send(notice, _) {
    notice.search == search and not notice.reports.is_empty() and every report in notice.reports {
      was_found(report.record, answers) and is_fresh(report, search, now)
    }
  }

  // The notices are numbered in order. None is over the limit, and only the last has room to spare.
  claim before send(notice, _) {
    notice.number == send.calls.size + 1 and notice.number <= notice.total
  }

  claim before send(notice, _) {
    match limit {
      some(most) => notice.reports.size <= most
        and (notice.reports.size == most or notice.number == notice.total)
      none => notice.total == 1
    }
  }

  // None follows a failure.
  claim before send(notice, _) {
    store never returned :not_saved(_) and every send(earlier, _) returned delivery {
      delivery is :delivered and earlier.total == notice.total
    }
  }

  // A stop costs no record, since each notice is only begun after a check that there's been none.
  claim before store(stored, _) {
    if any at in logged.size..stored.reports.size { not stored.reports[at].is_confirmed } {
      last check_stop returned false and check_stop.calls.size > send.calls.size
    }
  }

  // The log that's saved ends with the notice, so a crash doesn't cost the user any later one.
  claim before send(notice, _) {
    last store(stored, _) returned :saved
      and logged.is_prefix_of(stored.reports)
      and stored.reports.size == logged.size + offset_of(notice, limit) + notice.reports.size
      and has_at(stored.reports, logged.size + offset_of(notice, limit), notice.reports)
      and every send(earlier, _) returned _ {
        has_at(
          stored.reports,
          logged.size + offset_of(earlier, limit),
          earlier.reports.map(confirmed),
        )
      }
  }

  // The log gains exactly what the user may have been told.
  claim logged.is_prefix_of(history.reports)
  claim if send never called { history.reports == logged }
  claim every send(notice, _) returned delivery {
    start = logged.size + offset_of(notice, limit)
    match delivery {
      :delivered => has_at(history.reports, start, notice.reports.map(confirmed))
      :unknown(_) => has_at(history.reports, start, notice.reports)
      :not_delivered(_) => history.reports.size == start
    }
  }

  claim send never called
    or send returned :not_delivered(_)
    or (last send(notice, _) returned _
      and history.reports.size == logged.size + offset_of(notice, limit) + notice.reports.size)

  // Whatever the limit is, a run that's delivered ends with the history that it proposed.
  claim if result is :reported(_) {
    any propose(proposed, _, _, _) returned _ {
      history.is_confirmed_form_of(proposed, logged.size, proposed.reports.size)
    }
  }

  // Nothing is forgotten, and a failed query adds nothing, even beside one that answers.
  claim history.remembers_all(old history) and history.keeps_traces(old history)
  claim history.repeats.size >= known.size and history.repeats[..known.size] == known
  claim every at in known.size..history.repeats.size {
    was_found(history.repeats[at].record, answers) or was_kept(history.repeats[at].record, unsent)
  }

  claim every at in known.size..history.repeats.size { history.repeats[at].at == now }
  claim every kept in history.unsent {
    was_found(kept.record, answers) or was_kept(kept.record, unsent)
  }

  // Of all that the archives returned, only what the unsent notices covered is kept for later.
  claim every kept in history.unsent {
    was_kept(kept.record, unsent)
      or any propose(proposed, _, _, _) returned _ { proposed.has_id_of(kept) }
  }

  claim if is_complete(result) {
    every kept in history.unsent { was_kept(kept.record, unsent) }
  }

  // A record's new id, spelling or year is learned, whatever becomes of the notice.
  claim every record: Record {
    if was_found(record, answers) and history.has_seen(record) { history.knows_all_of(record) }
  }

  // A match's id, spelling and year are remembered together, however often its notice fails, unless
  // it was held back on a guess.
  claim every record: Record {
    if was_found(record, answers) and satisfies(record, search) {
      history.remembers_tie(record)
        or any propose(proposed, _, _, _) returned _ { proposed.holds_back(record, search) }
    }
  }

  claim every kept in unsent { history.remembers_tie(kept.record) }

  // No match is missed. A record that's been seen is in the log, or leads back to one that is.
  claim if is_complete(result) {
    every record: Record {
      if was_found(record, answers) and satisfies(record, search) {
        history.has_seen(record) or history.holds_back(record, search)
      }
    }
  }

  // A copy is only listed if it says no more than is known for a report that stays in the log.
  claim every held in history.likely_copies {
    listed.has(held)
      or (was_found(held.record, answers)
        and satisfies(held.record, search)
        and history.is_likely_copy(held.record, held.report, search))
  }

  // That also holds of what a crash between two notices would leave.
  claim before send(_, _) {
    last store(stored, _) returned :saved and every held in stored.likely_copies {
      listed.has(held) or stored.is_likely_copy(held.record, held.report, search)
    }
  }

  // It leaves the list just when its id becomes that of a report or a repeat.
  claim every held in listed {
    history.knows_id_of(held.record) or history.lists_copy(id_mark(held.record))
  }

  claim if result is not :no_answer {
    every held in history.likely_copies { not history.knows_id_of(held.record) }
  }

  claim history.released == old history.released
  claim before send(_, _) {
    last store(stored, _) returned :saved
      and every at in logged.size..stored.reports.size { stored.has_fair_copy_note(at, search) }
  }

  // So a notice that wasn't delivered is made again when its records are next found.
  claim every send(notice, _) returned delivery {
    if delivery is :not_delivered(_) {
      every report in notice.reports { not history.has_seen(report.record) }
    }
  }

  // So are those that the run didn't get to.
  claim every propose(proposed, _, _, _) returned _ {
    every at in history.reports.size..proposed.reports.size {
      not history.has_seen(proposed.reports[at].record)
    }
  }

  // A run only gives up for the reason that it gives.
  claim match result {
    :reported(count) => last send(notice, _) returned :delivered
      and notice.number == notice.total
      and count == offset_of(notice, limit) + notice.reports.size
    :nothing_new => send never called
    :no_answer => answers.all(answer => answer is :lost(_))
    :not_delivered(_) => send returned :not_delivered(_)
      or (check_stop returned true
        and every send(notice, _) returned _ { notice.number < notice.total })
    :unconfirmed(_) => send returned :unknown(_)
    :not_saved(_) => store returned :not_saved(_)
  }

  // Unless a save failed, a restart starts from just this history.
  claim if result is not :no_answer | :not_saved(_) {
    last store(stored, _) returned :saved and identical(stored, history)
  }

  // Whatever failed, the last save that's tried has the log that the run ends with. So a report
  // that surely wasn't sent is always withdrawn, and a save that lands late can be told from a
  // newer one.
  claim if result is not :no_answer {
    last store(stored, _) returned _ and stored.reports == history.reports
  }

  claim before store(stored, _) {
    every store(earlier, _) returned _ { stored.revision >= earlier.revision + 1us }
  }

  // No save forgets a record, or could be taken for one from an earlier run.
  claim before store(stored, _) {
    stored.remembers_all(old history)
      and stored.answered_at == now
      and stored.revision >= max(old history.revision + 1ms, now)
  }

  if answers.all(answer => answer is :lost(_)) { return :no_answer }
  history.note_answer(now)

  // Corrections are kept even if the notice fails, since the next answer may no longer show them.
  results = Results(records_found(answers), history.unsent)
  history.follow_corrections(results, now)

  // No correction can make a record new again if it was surely seen.
  prove every record: Record {
    if (old history).is_surely_seen(record) { history.recognizes(record) }
  }

  prove every chain: List<Sighting> {
    if is_known_chain(chain, answers, unsent) and (old history).is_surely_seen(chain[0].record) {
      history.recognizes(chain[chain.size - 1].record)
    }
  } by {
    chain_is_seen(history, results, chain, chain.size - 1)
  }

  first = history.reports.size
  var proposed = history.paced_copy()
  guesses = propose(edit proposed, search, results, now)
  spec start = history
  spec planned = proposed
  prove every at, kept in unsent { results.sightings[results.found_count + at] == kept }

  size = proposed.reports.size
  if size == first {
    history = proposed
    return if store(history, save) is :not_saved(why) { :not_saved(why) } else { :nothing_new }
  }

  room = limit else size - first
  total = (size - first).ceil_div(room)
  var told = first, outcome = Outcome.reported(size - first), partway = History()
  for number in 1..total + 1 {
    invariant told == min(first + (number - 1) * room, size) and outcome == :reported(size - first)
    invariant (told < size) == (number <= total)
    invariant proposed.is_proposal(start, guesses, search, results, now)
    invariant proposed.is_confirmed_form_of(planned, first, told)
    invariant every at in told..size { is_fresh(proposed.reports[at], search, now) }
    invariant every at in told..size { not start.recognizes(proposed.reports[at].record) }
    invariant proposed.revision >= start.revision
    invariant send.calls.size == number - 1 and store never returned :not_saved(_)
    invariant every store(stored, _) returned _ { stored.revision <= proposed.revision }
    invariant if number == 1 { store never called }
    invariant check_stop.calls.size >= send.calls.size
    invariant every send(notice, _) returned delivery {
      delivery is :delivered
        and notice.number < number
        and notice.total == total
        and first + offset_of(notice, limit) + notice.reports.size <= told
        and has_at(planned.reports, first + offset_of(notice, limit), notice.reports)
        and offset_of(notice, limit) >= 0
    }

    invariant number == 1
      or (last send(notice, _) returned :delivered
        and notice.number == number - 1
        and notice.total == total
        and first + offset_of(notice, limit) + notice.reports.size == told)

    end = told + min(room, size - told)
    prove proposed.reports[told..end] == planned.reports[told..end]
    notice = Notice {
      search: copy search,
      reports: copy_list(proposed.reports[told..end]),
      number,
      total,
    }

    // A notice that a stop cut short would never be sent again, so the rest wait for a later run.
    if check_stop(is_stopping) {
      outcome = stopped
      break
    }

    if number > 1 {
      spec earlier = proposed
      proposed.raise_revision()
      proof confirming_keeps_proposal(
        proposed, earlier, told, told, start, guesses, search, results, now,
      )
    }

    saving = if end == size {
      store(proposed, save)
    } else {
      partway = history.paced_copy()
      partway.advance_to(end, proposed, guesses, results)
      proof partway_is_sound(partway, proposed, start, guesses, search, results, now)

      // That can take seconds.
      if check_stop(is_stopping) {
        outcome = stopped
        break
      }

      store(partway, save)
    }

    if saving is :not_saved(why) {
      outcome = :not_saved(why)
      break
    }

    prove every report in notice.reports { not start.recognizes(report.record) }
    match send(notice, notify) {
      :delivered => {
        spec unconfirmed = proposed
        proposed.confirm(told, end)
        proof confirming_keeps_proposal(
          proposed, unconfirmed, told, end, start, guesses, search, results, now,
        )
        told = end
      }
      :unknown(why) => {
        outcome = :unconfirmed(why)
        told = end
        break
      }
      :not_delivered(why) => {
        outcome = :not_delivered(why)
        break
      }
    }
  }

  spec whole = proposed
  prove if send never called { told == first }
  if told == size {
    history = proposed
  } else {
    if outcome is :unconfirmed(_) {
      history = partway
    } else {
      history.advance_to(told, proposed, guesses, results)
    }

    prove history.has_advanced(start, whole, guesses, results) and history.reports.size == told
    proof partway_is_sound(history, whole, start, guesses, search, results, now)
    prove every at in told..size {
      identical(whole.reports[at].record, planned.reports[at].record)
    }

    prove every at in told..size { not history.recognizes(whole.reports[at].record) }
    prove every at in told..size { not history.recognizes(planned.reports[at].record) }
  }

  prove history.reports == whole.reports[..told]
  prove if send never called { history.reports == logged }

  // Wherever the run ended, each record that's been seen has been learned in full.
  proof seen_is_learned(history, results)

  // A notice that wasn't delivered lies past the end of the log.
  prove every send(notice, _) returned delivery {
    if delivery is :not_delivered(_) {
      every report in notice.reports { not history.recognizes(report.record) }
    }
  }

  if outcome is :unconfirmed(_) { return outcome }

  // This follows a save that failed too. It may have landed all the same, and a restart would then
  // take its reports as sent.
  history.raise_revision()
  if store(history, save) is :not_saved(why) and outcome is not :not_saved(_) {
    return :not_saved(why)
  }

  outcome
}

// Makes the history what it will be once all of the run's new matches have been saved, and returns
// the run's guesses. This doesn't know the limit, so that can't change what's reported.
fn propose(
  edit history: History,
  search: Search,
  results: Results,
  now: Moment,
) -> Map<Mark, LikelyCopy> {
  proved require history.has_followed(results)
  proved require results.sightings[results.found_count..] == history.unsent

  claim history.is_proposal(old history, result, search, results, now)
  claim history.revision == old history.revision
  claim every at in old history.reports.size..history.reports.size {
    record = history.reports[at].record
    satisfies(record, search)
      and results.has_found(record)
      and not (old history).recognizes(record)
      and is_fresh(history.reports[at], search, now)
  }

  guesses = history.log_new_matches(search, results, now)
  spec judged = history
  history.tidy_unsent()
  history.list_copies(guesses)
  proof listing_is_fair(history, judged, guesses, search, results)
  proof matches_are_held(history, judged, guesses, search, results)
  guesses
}

// How many reports the run's earlier notices have, since each of those is full.
spec fn offset_of(notice: Notice, limit: NoticeLimit?) -> Int {
  if limit is some(most) { (notice.number - 1) * most } else { 0 }
}

spec fn has_at(log: [Report], start: Int, reports: [Report]) -> Bool {
  0 <= start and start + reports.size <= log.size and log[start..start + reports.size] == reports
}

// The user has been told, or may have been, of all that the run had to report.
spec fn is_complete(outcome: Outcome) -> Bool {
  outcome is :reported(_) | :nothing_new
    or (outcome is :unconfirmed(_)
      and last send(notice, _) returned _
      and notice.number == notice.total)
}

spec fn was_found(record: Record, answers: [Answer]) -> Bool {
  any answer in answers { answer is :found(records) and records.has(record) }
}

spec fn was_kept(record: Record, unsent: [Sighting]) -> Bool {
  any kept in unsent { kept.record == record }
}

spec fn is_known_chain(chain: [Sighting], answers: [Answer], unsent: [Sighting]) -> Bool {
  chain.size > 0 and is_chain(chain) and every link in chain {
    was_found(link.record, answers) or was_kept(link.record, unsent)
  }
}

fn records_found(answers: [Answer]) -> List<Record> {
  claim every record: Record { result.has(record) == was_found(record, answers) }

  var found = List<Record>()
  for answer in answers {
    if answer is :found(records) { extend_list(edit found, records) }
  }

  found
}
