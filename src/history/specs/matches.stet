// Terms and lemmas for a run's new reports, and the order of their repeats.

part of history

// The report has the reasons that it matched, and is as a run at `now` first logs it.
pub spec fn is_fresh(report: Report, search: Search, now: Moment) -> Bool {
  explains(report.reasons, report.record, search) and report.at == now and not report.is_confirmed
}

// No report from position `first` on is plainly the same record as any report before it.
pub spec fn is_all_new(reports: [Report], first: Int) -> Bool {
  every at, report in reports {
    if at >= first {
      every earlier in 0..at { not is_same_record(reports[earlier].record, report.record) }
    }
  }
}

spec fn is_same_record(earlier: Record, later: Record) -> Bool {
  id_mark(earlier) == id_mark(later)
    or (details_mark(earlier) == details_mark(later)
      and if later.birth_year is some(year) {
        earlier.birth_year is some(known) and are_close(year, known)
      })
}

// No report from position `first` on could be a repeat of an earlier one, by all that's known.
internal spec fn History.tells_apart(self, first: Int) -> Bool {
  every at, report in @reports {
    if at >= first {
      @seen.report_with_id(id_mark(report.record)) == at and every earlier in 0..at {
        not @seen.matches(earlier, details_mark(report.record), report.record.birth_year)
      }
    }
  }
}

// If the report at `at` has a fuller copy's note, that names an earlier report's record which
// agrees with it.
internal spec fn History.has_fair_copy_note(self, at: Int, search: Search) -> Bool {
  if @reports.get(at) is some(report) and report.fuller_copy_of is some(vaguer) {
    @may_guess_at(report.record, search)
      and agrees(vaguer, report.record, search)
      and any earlier in 0..at { @reports[earlier].record == vaguer }
  }
}

// The id of each repeat from position `first` on leads to that repeat's report.
spec fn History.owns_repeats_from(self, first: Int) -> Bool {
  every at, repeat in @repeats {
    if at >= first {
      @seen.report_with_id(id_mark(repeat.record)) == repeat.report
    }
  }
}

spec fn History.has_repeats_in_order(self, first: Int) -> Bool {
  @owns_repeats_from(first) and every at, repeat in @repeats {
    every earlier in 0..at {
      if earlier >= first { @repeats[earlier].report <= repeat.report }
    }
  }
}

// No result that matches a report has had its id learned by a later one from position `first` on.
spec fn History.has_followed_in_order(self, results: Results, first: Int) -> Bool {
  every sighting in results.sightings {
    every report in 0..@reports.size {
      if @seen.matches(report, sighting.details, sighting.record.birth_year) {
        @seen.report_with_id(sighting.id) is some(owner) and (owner < first or owner <= report)
      }
    }
  }
}

// Logging one more report leaves the earlier ones as they were.
proof fn order_stays(
  earlier: History,
  later: History,
  results: Results,
  first: Int,
  first_repeat: Int,
) {
  require earlier.has_repeats_in_order(first_repeat), earlier.has_followed_in_order(results, first)
  require later.extends(earlier), later.reports.size == earlier.reports.size + 1
  require later.remembers_all(earlier), later.only_repeats_from(earlier.reports.size, earlier)
  require later.owns_repeats_from(earlier.repeats.size), later.has_followed(results)
  require every report in 0..earlier.reports.size { later.seen.agrees_on(report, earlier.seen) }

  claim later.has_repeats_in_order(first_repeat) and later.has_followed_in_order(results, first)
}
