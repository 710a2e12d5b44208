// Terms and lemmas for the histories that any run makes.

part of history

// What holds of any history that a run saves or ends with, however far it got from `start`.
internal spec fn History.is_sound(
  self,
  start: History,
  search: Search,
  results: Results,
  now: Moment,
) -> Bool {
  start.reports.is_prefix_of(@reports)
    and @released == start.released
    and @answered_at == start.answered_at
    and @remembers_all(start)
    and @keeps_traces(start)
    and @has_only_learned_from(results, start, now)
    and @has_followed(results)
    and @tells_apart(start.reports.size)
    and is_all_new(@reports, start.reports.size)
    and (every at in start.reports.size..@reports.size { @has_fair_copy_note(at, search) })
    and @has_dropped_known_copies(start)
    and every held in @likely_copies {
      start.likely_copies.has(held)
        or (results.has_found(held.record)
          and satisfies(held.record, search)
          and @is_likely_copy(held.record, held.report, search))
    }
}

// This has all of the run's new reports, and `start` can be advanced to any of them.
internal spec fn History.is_proposal(
  self,
  start: History,
  guesses: Map<Mark, LikelyCopy>,
  search: Search,
  results: Results,
  now: Moment,
) -> Bool {
  @is_sound(start, search, results, now)
    and @grew_from(start)
    and @has_followed_in_order(results, start.reports.size)
    and @has_guessed_fairly(guesses, search, results)
    and @keeps_ties(self, results)
    and @leaves_nothing_out(start, search, results)
}

// Each match that was found is known or held back, and none has been left for a later notice.
internal spec fn History.leaves_nothing_out(
  self,
  start: History,
  search: Search,
  results: Results,
) -> Bool {
  (every kept in @unsent { start.unsent.has(kept) }) and every record: Record {
    if results.has_found(record) and satisfies(record, search) {
      @knows_all_of(record) or @holds_back(record, search)
    }
  }
}

// It remembers the results that were kept already or that `proposed` knows, and keeps no others.
internal spec fn History.keeps_ties(self, proposed: History, results: Results) -> Bool {
  (every kept in @unsent {
    results.has(kept.record)
      and (proposed.has_id_of(kept) or results.sightings[results.found_count..].has(kept))
  })
    and every at, sighting in results.sightings {
      if at >= results.found_count or proposed.has_id_of(sighting) {
        @has_id_of(sighting)
          or has_tie(@unsent, sighting.id, sighting.details, sighting.record.birth_year)
      }
    }
}

internal proof fn confirming_keeps_proposal(
  history: History,
  earlier: History,
  first: Int,
  end: Int,
  start: History,
  guesses: Map<Mark, LikelyCopy>,
  search: Search,
  results: Results,
  now: Moment,
) {
  require earlier.is_proposal(start, guesses, search, results, now)
  require history.is_confirmed_form_of(earlier, first, end), first >= start.reports.size

  claim history.is_proposal(start, guesses, search, results, now)

  copies_stay(earlier, history, search)
  prove history.keeps_traces(earlier)
}

internal proof fn ties_are_remembered(history: History, proposed: History, results: Results) {
  require history.has_followed(results), history.keeps_ties(proposed, results)

  claim every record: Record {
    if results.has_found(record) and proposed.knows_all_of(record) { history.remembers_tie(record) }
  }
}
