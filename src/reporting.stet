// Turns the answers to one run of a search into at most one notice, and a change to its history.
// A release of a likely copy is saved here too.

import ./history {
  History, Report, chain_is_seen, listing_is_fair, matches_are_held, copies_stay, is_all_new,
  is_chain, is_fresh,
}
import ./marks { Mark, Results, Sighting, id_mark }
import ./records { Record }
import ./searches { Search, satisfies }

pub type Answer = found(List<Record>) | lost(QueryFailure)
pub type QueryFailure = failed(Text) | timed_out

QueryFailure is Shown {
  fn text(self) -> Text {
    if self is :failed(why) { "failed: {why}" } else { "timed out" }
  }
}

// What the user is told. It has at least one report.
pub data Notice { search: Search, reports: List<Report> }

// A notifier's result. Return `not_delivered` only if the user surely got nothing, since the
// records are then sent again at the next run. After `unknown` they aren't.
pub type Delivery = delivered | not_delivered(Text) | unknown(Text)

pub type Saving = saved | not_saved(Text)

pub type Outcome =
  | reported(Size)  // The user was told of this many records.
  | nothing_new
  | no_answer  // Every query failed or timed out.
  | not_delivered(Text)
  | unconfirmed(Text)  // The user may or may not have been told.
  | not_saved(Text)    // No notice is sent until it has been saved, but a later save can fail too.

Outcome is Shown {
  fn text(self) -> Text {
    match self {
      :reported(count) => "reported {count.with_noun("record", "records")}"
      :nothing_new => "nothing new"
      :no_answer => "no archive answered"
      :not_delivered(why) => "the notice wasn't delivered: {why}"
      :unconfirmed(why) => "the notice may not have arrived: {why}"
      :not_saved(why) => "the history wasn't saved: {why}"
    }
  }
}

// Reports the new matches in `answers`.
//
// They're saved as unconfirmed before they're sent. So a crash at any point may leave a report that
// the user never got, which the log shows, but can't lead to a second notice.
pub fn report_news(
  edit history: History,
  search: Search,
  answers: [Answer],
  now: Moment,
  save: fn(History) -> Saving,
  notify: fn(Notice) -> Delivery,
) -> Outcome {
  spec logged = old history.reports
  spec known = old history.repeats
  spec unsent = old history.unsent
  spec listed = old history.likely_copies

  claim if answers.all(answer => answer is :lost(_)) {
    identical(history, old history) and send never called and store never called
  }

  claim before send(notice, _) {
    every report in notice.reports { satisfies(report.record, search) }
  }

  // Nothing in a notice repeats the log, or an id, a spelling or a year that's been learned.
  claim before send(notice, _) { is_all_new(logged + notice.reports, logged.size) }
  claim before send(notice, _) {
    every report in notice.reports { not (old history).is_surely_seen(report.record) }
  }

  claim before send(_, _) {
    last store(stored, _) returned :saved and stored.tells_apart(logged.size)
  }

  // Nor is it linked to one of those by this run's answers or by the records of failed notices,
  // through however many corrections.
  claim before send(notice, _) {
    every chain: List<Sighting> {
      if is_known_chain(chain, answers, unsent) and (old history).is_surely_seen(chain[0].record) {
        every report in notice.reports { report.record != chain[chain.size - 1].record }
      }
    }
  }

  // Each report has a record as an archive gave it, with true reasons.
  claim before send(notice, _) {
    notice.search == search and not notice.reports.is_empty() and every report in notice.reports {
      was_found(report.record, answers) and is_fresh(report, search, now)
    }
  }

  claim before send(notice, _) {
    last store(stored, _) returned :saved and stored.reports == logged + notice.reports
  }

  // The log gains exactly what the user may have been told.
  claim if succeeds { send.calls.size <= 1 }
  claim if send never called { history.reports == logged }
  claim every send(notice, _) returned delivery {
    match delivery {
      :delivered => history.reports == logged + notice.reports.map(confirmed)
      :unknown(_) => history.reports == logged + notice.reports
      :not_delivered(_) => history.reports == logged
    }
  }

  // Nothing is forgotten, and a failed query adds nothing, even beside one that answers.
  claim history.remembers_all(old history) and history.keeps_traces(old history)
  claim history.repeats.size >= known.size and history.repeats[..known.size] == known
  claim every at in known.size..history.repeats.size {
    was_found(history.repeats[at].record, answers) or was_kept(history.repeats[at].record, unsent)
  }

  claim every at in known.size..history.repeats.size { history.repeats[at].at == now }
  claim every kept in history.unsent {
    was_found(kept.record, answers) or was_kept(kept.record, unsent)
  }

  // Of all that the archives returned, only what a failed notice covered is kept for later.
  claim every kept in history.unsent {
    was_kept(kept.record, unsent) or any store(stored, _) returned _ { stored.has_id_of(kept) }
  }

  claim if result is :reported(_) | :nothing_new | :unconfirmed(_) {
    every kept in history.unsent { was_kept(kept.record, unsent) }
  }

  // A record's new id, spelling or year is learned, whatever becomes of the notice.
  claim every record: Record {
    if was_found(record, answers) and history.has_seen(record) { history.knows_all_of(record) }
  }

  // A match's id, spelling and year are remembered together, however often its notice fails, unless
  // it was held back on a guess.
  claim every record: Record {
    if was_found(record, answers) and satisfies(record, search) {
      history.remembers_tie(record)
        or any store(stored, _) returned _ { stored.holds_back(record, search) }
    }
  }

  claim every kept in unsent { history.remembers_tie(kept.record) }

  // No match is missed. A record that's been seen is in the log, or leads back to one that is.
  claim if result is :reported(_) | :nothing_new | :unconfirmed(_) {
    every record: Record {
      if was_found(record, answers) and satisfies(record, search) {
        history.has_seen(record) or history.holds_back(record, search)
      }
    }
  }

  // A copy is only listed if it says no more than is known for a report that stays in the log.
  claim every held in history.likely_copies {
    listed.has(held)
      or (was_found(held.record, answers)
        and satisfies(held.record, search)
        and history.is_likely_copy(held.record, held.report, search))
  }

  // It leaves the list just when its id becomes that of a report or a repeat.
  claim every held in listed {
    history.knows_id_of(held.record) or history.lists_copy(id_mark(held.record))
  }

  claim if result is not :no_answer {
    every held in history.likely_copies { not history.knows_id_of(held.record) }
  }

  claim history.released == old history.released
  claim before send(_, _) {
    last store(stored, _) returned :saved
      and every at in logged.size..stored.reports.size { stored.is_marked_fairly(at, search) }
  }

  // So a notice that wasn't delivered is made again when its records are next found.
  claim every send(notice, _) returned delivery {
    if delivery is :not_delivered(_) {
      every report in notice.reports { not history.has_seen(report.record) }
    }
  }

  // A run only gives up for the reason that it gives.
  claim match result {
    :reported(count) => last send(notice, _) returned :delivered and notice.reports.size == count
    :nothing_new => send never called
    :no_answer => answers.all(answer => answer is :lost(_))
    :not_delivered(_) => send returned :not_delivered(_)
    :unconfirmed(_) => send returned :unknown(_)
    :not_saved(_) => store returned :not_saved(_)
  }

  // Unless a save failed, a restart starts from just this history.
  claim if result is not :no_answer | :not_saved(_) {
    last store(stored, _) returned :saved and identical(stored, history)
  }

  // Whatever failed, the last save that's tried has the log that the run ends with. So a report
  // that surely wasn't sent is always withdrawn, and a save that lands late can be told from a
  // newer one.
  claim if result is not :no_answer {
    last store(stored, _) returned _ and stored.reports == history.reports
  }

  claim before store(stored, _) {
    every store(earlier, _) returned _ { stored.revision >= earlier.revision + 1us }
  }

  // No save forgets a record, or could be taken for one from an earlier run.
  claim before store(stored, _) {
    stored.remembers_all(old history)
      and stored.answered_at == now
      and stored.revision >= max(old history.revision + 1ms, now)
  }

  if answers.all(answer => answer is :lost(_)) { return :no_answer }
  history.note_answer(now)

  // Corrections are kept even if the notice fails, since the next answer may no longer show them.
  results = Results(records_found(answers), history.unsent)
  history.follow_corrections(results, now)

  prove every chain: List<Sighting> {
    if is_known_chain(chain, answers, unsent) and (old history).is_surely_seen(chain[0].record) {
      history.has_seen(chain[chain.size - 1].record)
    }
  } by {
    chain_is_seen(history, results, chain, chain.size - 1)
  }

  first = history.reports.size
  var proposed = history
  guesses = proposed.log_new_matches(search, results, now)
  spec judged = proposed
  proposed.tidy_unsent()
  proposed.list_copies(guesses)

  proof listing_is_fair(proposed, judged, guesses, search, results)
  proof matches_are_held(proposed, judged, guesses, search, results)
  spec revision = history.revision
  prove proposed.revision == revision
  prove every at, kept in unsent { results.sightings[results.found_count + at] == kept }
  prove every kept in unsent { proposed.remembers_tie(kept.record) }
  prove every at in first..proposed.reports.size { proposed.is_marked_fairly(at, search) }
  prove every record: Record {
    if was_found(record, answers) and satisfies(record, search) {
      proposed.knows_all_of(record) or proposed.holds_back(record, search)
    }
  }

  prove every held in proposed.likely_copies {
    listed.has(held)
      or (was_found(held.record, answers)
        and satisfies(held.record, search)
        and proposed.is_likely_copy(held.record, held.report, search))
  }

  if store(proposed, save) is :not_saved(why) {
    history.advance_to(first, proposed, guesses, results)

    // It may have landed all the same, and a restart would then take its reports as sent.
    if proposed.reports.size > first {
      history.raise_revision()
      _ = store(history, save)
    }

    return :not_saved(why)
  }

  if proposed.reports.size == first {
    history = proposed
    return :nothing_new
  }

  notice = Notice { search, reports: proposed.reports[first..] }
  outcome: Outcome = match send(notice, notify) {
    :delivered => {
      spec unconfirmed = proposed
      proposed.confirm_from(first)
      proof copies_stay(unconfirmed, proposed, search)
      history = proposed
      :reported(notice.reports.size)
    }
    :unknown(why) => {
      history = proposed
      return :unconfirmed(why)
    }
    :not_delivered(why) => {
      history.advance_to(first, proposed, guesses, results)
      :not_delivered(why)
    }
  }

  prove history.revision == revision
  history.raise_revision()
  prove history.revision >= revision + 1us
  if store(history, save) is :not_saved(why) { :not_saved(why) } else { outcome }
}

pub type ReleaseError = unknown_search | not_listed | not_saved(Text)

ReleaseError is Shown {
  fn text(self) -> Text {
    match self {
      :unknown_search => "no search with that name is being watched"
      :not_listed => "the record isn't listed as a likely copy"
      :not_saved(why) => "the release wasn't saved: {why}"
    }
  }
}

// Releases the likely copy that has the id, if that can be saved.
pub fn release_copy(edit history: History, id: Mark, now: Moment, save: fn(History) -> Saving)
    fails ReleaseError {
  claim (fails :not_listed) == not (old history).lists_copy(id)
  claim if fails { history.is_unchanged_from(old history) }
  claim if fails :not_saved(_) {
    store returned :not_saved(_) and last store(stored, _) returned _ and identical(stored, history)
  }

  claim if succeeds {
    history.has_released(id, old history)
      and last store(stored, _) returned :saved
      and identical(stored, history)
  }

  claim before store(stored, _) {
    stored.revision >= max(old history.revision + 1ms, now)
      and every store(earlier, _) returned _ { stored.revision >= earlier.revision + 1us }
  }

  at = history.likely_copies.find_where(held => id_mark(held.record) == id) else fail :not_listed
  history.start_revision(now)
  var proposed = history
  proposed.release(at)
  if store(proposed, save) is :not_saved(why) {
    // It may have landed all the same, and a restart would then find the copy released.
    history.raise_revision()
    _ = store(history, save)
    fail :not_saved(why)
  }

  history = proposed
}

spec fn confirmed(report: Report) -> Report { Report { ..report, is_confirmed: true } }

spec fn was_found(record: Record, answers: [Answer]) -> Bool {
  any answer in answers { answer is :found(records) and records.has(record) }
}

spec fn was_kept(record: Record, unsent: [Sighting]) -> Bool {
  any kept in unsent { kept.record == record }
}

spec fn is_known_chain(chain: [Sighting], answers: [Answer], unsent: [Sighting]) -> Bool {
  chain.size > 0 and is_chain(chain) and every link in chain {
    was_found(link.record, answers) or was_kept(link.record, unsent)
  }
}

fn records_found(answers: [Answer]) -> List<Record> {
  claim every record: Record { result.has(record) == was_found(record, answers) }

  answers.flat_map(records_in)
}

fn records_in(answer: Answer) -> List<Record> {
  match answer {
    :found(records) => records
    :lost(_) => []
  }
}

// A claim can't name the calls of a function parameter, so they go through these two.
fn send(notice: Notice, notify: fn(Notice) -> Delivery) -> Delivery { notify(notice) }
fn store(history: History, save: fn(History) -> Saving) -> Saving { save(history) }
