// The history of a run that has only sent some of its new reports.

part of history

// Takes as much of `proposed` as is true once the log ends at `end`. The later reports are left as
// a failed notice's are: unseen, with their records kept and the guesses about them dropped.
//
// `proposed` is a copy of this history that has logged the run's matches.
internal fn History.advance_to(
  edit self,
  end: Size,
  proposed: History,
  guesses: Map<Mark, LikelyCopy>,
  results: Results,
) {
  proved require proposed.grew_from(self), @reports.size <= end <= proposed.reports.size
  proved require every id, guess in guesses { id == id_mark(guess.record) }

  claim @reports.size == end and @has_advanced(old self, proposed, guesses, results)
  claim @revision == proposed.revision

  @take_reports(end, proposed)
  @list_copies(guesses)
  @keep_unsent(results, proposed)
  @revision = proposed.revision
}

// Adds the new reports that come before `end`, with their repeats.
fn History.take_reports(edit self, end: Size, proposed: History) {
  proved require proposed.grew_from(self), @reports.size <= end <= proposed.reports.size

  claim @reports.size == end and @is_cut_from(proposed) and @remembers_all(old self)
  claim @repeats.size >= old @repeats.size
  claim identical(self, History { ..old self, reports: @reports, repeats: @repeats, seen: @seen })

  for at in @reports.size..end {
    invariant @reports == proposed.reports[..at]
    invariant proposed.remembers_all(self) and @remembers_all(old self)

    give_way()
    _ = @seen.add(Sighting(proposed.reports[at].record), at)
    @reports.push(proposed.reports[at])
  }

  // A new report's repeats are all learned before the next report is logged.
  for at in @repeats.size..proposed.repeats.size {
    invariant @repeats == proposed.repeats[..at]
    invariant proposed.remembers_all(self) and @remembers_all(old self)

    give_way()
    repeat = proposed.repeats[at]
    if repeat.report >= end { break }
    _ = @seen.add(Sighting(repeat.record), repeat.report)
    @repeats.push(repeat)
  }

  proof cut_knows_as_much(self, proposed)
}

// All that's known of a report comes from it and its repeats, so nothing is lost with later ones.
proof fn cut_knows_as_much(history: History, whole: History) {
  require history.reports.is_prefix_of(whole.reports), history.repeats.is_prefix_of(whole.repeats)
  require whole.only_repeats_from(history.reports.size, history), whole.remembers_all(history)

  claim history.seen.is_start_of(whole.seen)

  prove every repeat in whole.repeats {
    if repeat.report < history.reports.size { holds(history.seen, repeat.report, repeat.record) }
  }

  prove every report in 0..history.reports.size {
    holds(history.seen, report, whole.reports[report].record)
  }

  prove every report in 0..history.reports.size {
    every year: Year {
      if is_year_of(year, report, whole.reports, whole.repeats) {
        history.seen.has_year(report, year)
      }
    }
  }

  prove every report in 0..history.reports.size {
    every mark: Mark {
      if belongs_to(mark, report, whole.reports, whole.repeats) {
        if mark is :id(_, _) {
          history.seen.has_id(mark)
        } else {
          history.seen.has_details(report, mark)
        }
      }
    }
  }
}

internal spec fn confirmed(report: Report) -> Report { Report { ..report, is_confirmed: true } }

// The reports from position `first` up to `end` have been confirmed, and only the revision is new
// besides.
internal spec fn History.is_confirmed_form_of(
  self,
  earlier: History,
  first: Int,
  end: Int,
) -> Bool {
  @reports.size == earlier.reports.size
    and (every at, report in earlier.reports {
      @reports[at] == if first <= at < end { confirmed(report) } else { report }
    })
    and @repeats == earlier.repeats
    and @likely_copies == earlier.likely_copies
    and @released == earlier.released
    and @unsent == earlier.unsent
    and @answered_at == earlier.answered_at
    and identical(@seen, earlier.seen)
}

// The id of each repeat from position `first` on leads to that repeat's report.
spec fn History.owns_repeats_from(self, first: Int) -> Bool {
  every at, repeat in @repeats {
    if at >= first {
      @seen.report_with_id(id_mark(repeat.record)) == repeat.report
    }
  }
}

spec fn History.has_repeats_in_order(self, first: Int) -> Bool {
  @owns_repeats_from(first) and every at, repeat in @repeats {
    every earlier in 0..at {
      if earlier >= first { @repeats[earlier].report <= repeat.report }
    }
  }
}

// No result that matches a report has had its id learned by a later one from position `first` on.
spec fn History.has_followed_in_order(self, results: Results, first: Int) -> Bool {
  every sighting in results.sightings {
    every report in 0..@reports.size {
      if @seen.matches(report, sighting.details, sighting.record.birth_year) {
        @seen.report_with_id(sighting.id) is some(owner) and (owner < first or owner <= report)
      }
    }
  }
}

// Logging one more report leaves the earlier ones as they were.
proof fn order_stays(
  earlier: History,
  later: History,
  results: Results,
  first: Int,
  first_repeat: Int,
) {
  require earlier.has_repeats_in_order(first_repeat), earlier.has_followed_in_order(results, first)
  require later.extends(earlier), later.reports.size == earlier.reports.size + 1
  require later.remembers_all(earlier), later.only_repeats_from(earlier.reports.size, earlier)
  require later.owns_repeats_from(earlier.repeats.size), later.has_followed(results)
  require every report in 0..earlier.reports.size { later.seen.agrees_on(report, earlier.seen) }

  claim later.has_repeats_in_order(first_repeat) and later.has_followed_in_order(results, first)
}

// This is the earlier history with more reports, each followed by its own repeats.
internal spec fn History.grew_from(self, earlier: History) -> Bool {
  earlier.reports.is_prefix_of(@reports)
    and @extends(earlier)
    and @remembers_all(earlier)
    and @only_repeats_from(earlier.reports.size, earlier)
    and @has_repeats_in_order(earlier.repeats.size)
    and @tells_apart(earlier.reports.size)
}

// This has the first reports of `whole`, with their repeats and all that's known of them.
internal spec fn History.is_cut_from(self, whole: History) -> Bool {
  @reports.is_prefix_of(whole.reports)
    and @repeats.is_prefix_of(whole.repeats)
    and whole.only_repeats_from(@reports.size, self)
    and @seen.is_start_of(whole.seen)
}

// What `advance_to` makes of `start`.
internal spec fn History.has_advanced(
  self,
  start: History,
  proposed: History,
  guesses: Map<Mark, LikelyCopy>,
  results: Results,
) -> Bool {
  @is_cut_from(proposed)
    and @remembers_all(start)
    and @reports.size >= start.reports.size
    and @repeats.size >= start.repeats.size
    and @released == start.released
    and @answered_at == start.answered_at
    and @lists_guesses(guesses, start.likely_copies)
    and @has_dropped_known_copies(start)
    and @keeps_ties(proposed, results)
}

// A copy has left the list just if its id has become that of a report or a repeat.
internal spec fn History.has_dropped_known_copies(self, start: History) -> Bool {
  (every held in @likely_copies { not @knows_id_of(held.record) })
    and every held in start.likely_copies {
      @knows_id_of(held.record) or @lists_copy(id_mark(held.record))
    }
}

// It remembers the results that were kept already or that `proposed` knows, and keeps no others.
internal spec fn History.keeps_ties(self, proposed: History, results: Results) -> Bool {
  (every kept in @unsent {
    results.has(kept.record)
      and (proposed.has_id_of(kept) or results.sightings[results.found_count..].has(kept))
  })
    and every at, sighting in results.sightings {
      if at >= results.found_count or proposed.has_id_of(sighting) {
        @has_id_of(sighting)
          or has_tie(@unsent, sighting.id, sighting.details, sighting.record.birth_year)
      }
    }
}

// What holds of any history that a run saves or ends with, however far it got from `start`.
internal spec fn History.is_sound(
  self,
  start: History,
  search: Search,
  results: Results,
  now: Moment,
) -> Bool {
  start.reports.is_prefix_of(@reports)
    and @released == start.released
    and @answered_at == start.answered_at
    and @remembers_all(start)
    and @keeps_traces(start)
    and @has_only_learned_from(results, start, now)
    and @has_followed(results)
    and @tells_apart(start.reports.size)
    and is_all_new(@reports, start.reports.size)
    and (every at in start.reports.size..@reports.size { @has_fair_copy_note(at, search) })
    and @has_dropped_known_copies(start)
    and every held in @likely_copies {
      start.likely_copies.has(held)
        or (results.has_found(held.record)
          and satisfies(held.record, search)
          and @is_likely_copy(held.record, held.report, search))
    }
}

// This has all of the run's new reports, and `start` can be advanced to any of them.
internal spec fn History.is_proposal(
  self,
  start: History,
  guesses: Map<Mark, LikelyCopy>,
  search: Search,
  results: Results,
  now: Moment,
) -> Bool {
  @is_sound(start, search, results, now)
    and @grew_from(start)
    and @has_followed_in_order(results, start.reports.size)
    and @has_guessed_fairly(guesses, search, results)
    and @keeps_ties(self, results)
    and (every kept in @unsent { start.unsent.has(kept) })
    and every record: Record {
      if results.has_found(record) and satisfies(record, search) {
        @knows_all_of(record) or @holds_back(record, search)
      }
    }
}

internal proof fn confirming_keeps_proposal(
  history: History,
  earlier: History,
  first: Int,
  end: Int,
  start: History,
  guesses: Map<Mark, LikelyCopy>,
  search: Search,
  results: Results,
  now: Moment,
) {
  require earlier.is_proposal(start, guesses, search, results, now)
  require history.is_confirmed_form_of(earlier, first, end), first >= start.reports.size

  claim history.is_proposal(start, guesses, search, results, now)

  copies_stay(earlier, history, search)
  prove history.keeps_traces(earlier)
}

internal proof fn partway_is_sound(
  history: History,
  proposed: History,
  start: History,
  guesses: Map<Mark, LikelyCopy>,
  search: Search,
  results: Results,
  now: Moment,
) {
  require proposed.is_proposal(start, guesses, search, results, now)
  require history.has_advanced(start, proposed, guesses, results)

  claim history.is_sound(start, search, results, now)
  claim every at in history.reports.size..proposed.reports.size {
    not history.recognizes(proposed.reports[at].record)
  }

  copies_outlast_withdrawal(history, proposed, search)
}
