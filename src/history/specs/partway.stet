// Terms and lemmas for a history that has only the first of a run's new reports.

part of history

// This has the first reports of `whole`, with their repeats and all that's known of them.
internal spec fn History.is_cut_from(self, whole: History) -> Bool {
  @reports.is_prefix_of(whole.reports)
    and @repeats.is_prefix_of(whole.repeats)
    and whole.only_repeats_from(@reports.size, self)
    and @seen.is_start_of(whole.seen)
}

// What `advance_to` makes of `start`.
internal spec fn History.has_advanced(
  self,
  start: History,
  proposed: History,
  guesses: Map<Mark, LikelyCopy>,
  results: Results,
) -> Bool {
  @is_cut_from(proposed)
    and @remembers_all(start)
    and @reports.size >= start.reports.size
    and @repeats.size >= start.repeats.size
    and @released == start.released
    and @answered_at == start.answered_at
    and @lists_guesses(guesses, start.likely_copies)
    and @has_dropped_known_copies(start)
    and @keeps_ties(proposed, results)
}

// All that's known of a report comes from it and its repeats, so nothing is lost with later ones.
proof fn cut_knows_as_much(history: History, whole: History) {
  require history.reports.is_prefix_of(whole.reports), history.repeats.is_prefix_of(whole.repeats)
  require whole.only_repeats_from(history.reports.size, history), whole.remembers_all(history)

  claim history.seen.is_start_of(whole.seen)

  prove every repeat in whole.repeats {
    if repeat.report < history.reports.size { holds(history.seen, repeat.report, repeat.record) }
  }

  prove every report in 0..history.reports.size {
    holds(history.seen, report, whole.reports[report].record)
  }

  prove every report in 0..history.reports.size {
    every year: Year {
      if is_year_of(year, report, whole.reports, whole.repeats) {
        history.seen.has_year(report, year)
      }
    }
  }

  prove every report in 0..history.reports.size {
    every mark: Mark {
      if belongs_to(mark, report, whole.reports, whole.repeats) {
        if mark is :id(_, _) {
          history.seen.has_id(mark)
        } else {
          history.seen.has_details(report, mark)
        }
      }
    }
  }
}

internal proof fn partway_is_sound(
  history: History,
  proposed: History,
  start: History,
  guesses: Map<Mark, LikelyCopy>,
  search: Search,
  results: Results,
  now: Moment,
) {
  require proposed.is_proposal(start, guesses, search, results, now)
  require history.has_advanced(start, proposed, guesses, results)

  claim history.is_sound(start, search, results, now)
  claim every at in history.reports.size..proposed.reports.size {
    not history.recognizes(proposed.reports[at].record)
  }

  copies_outlast_withdrawal(history, proposed, search)
}
