// Terms that compare a history with an earlier one.

part of history

internal spec fn History.remembers_all(self, earlier: History) -> Bool {
  @seen.remembers_all(earlier.seen)
}

// The log has the earlier one's records first, and the repeats are the earlier ones and maybe more.
internal spec fn History.extends(self, earlier: History) -> Bool {
  @released == earlier.released
    and @reports.size >= earlier.reports.size
    and (every at, report in earlier.reports { @reports[at].record == report.record })
    and @repeats.size >= earlier.repeats.size
    and @repeats[..earlier.repeats.size] == earlier.repeats
}

// Each repeat that's been added belongs to the report.
spec fn History.only_repeats(self, report: Int, earlier: History) -> Bool {
  every at in earlier.repeats.size..@repeats.size { @repeats[at].report == report }
}

// Each repeat that's been added belongs to a report from position `first` on.
internal spec fn History.only_repeats_from(self, first: Int, earlier: History) -> Bool {
  every at in earlier.repeats.size..@repeats.size { @repeats[at].report >= first }
}

// The repeats are the earlier ones, followed by records from `results` that are dated `now`.
internal spec fn History.has_only_learned_from(
  self,
  results: Results,
  earlier: History,
  now: Moment,
) -> Bool {
  @repeats.size >= earlier.repeats.size
    and @repeats[..earlier.repeats.size] == earlier.repeats
    and every at in earlier.repeats.size..@repeats.size {
      results.has(@repeats[at].record) and @repeats[at].at == now
    }
}

// Each new repeat leads back to a report, and each earlier one that did so still does. One that was
// read from a file may not, since another version's keys may have made it.
internal spec fn History.keeps_traces(self, earlier: History) -> Bool {
  every at in 0..@repeats.size {
    if at >= earlier.repeats.size or is_traced(at, earlier.reports, earlier.repeats) {
      is_traced(at, @reports, @repeats)
    }
  }
}

// The repeat at `at` has the id of its report or of an earlier repeat of that, or else fitted it.
spec fn is_traced(at: Int, reports: [Report], repeats: [Repeat]) -> Bool {
  opaque
  repeat = repeats.get(at) else return false
  match repeat.recognized_by {
    :same_id => belongs_to(id_mark(repeat.record), repeat.report, reports, repeats[..at])
    :same_details => fits(repeat.record, repeat.report, reports, repeats[..at])
  }
}

internal spec fn History.only_adds_repeats(
  self,
  results: Results,
  earlier: History,
  now: Moment,
) -> Bool {
  @reports == earlier.reports
    and @unsent == earlier.unsent
    and @revision == earlier.revision
    and @answered_at == earlier.answered_at
    and @likely_copies == earlier.likely_copies
    and @released == earlier.released
    and @remembers_all(earlier)
    and @has_only_learned_from(results, earlier, now)
    and @keeps_traces(earlier)
    and @owns_repeats_from(earlier.repeats.size)
}

// This is the earlier history with more reports, each followed by its own repeats.
internal spec fn History.grew_from(self, earlier: History) -> Bool {
  earlier.reports.is_prefix_of(@reports)
    and @extends(earlier)
    and @remembers_all(earlier)
    and @only_repeats_from(earlier.reports.size, earlier)
    and @has_repeats_in_order(earlier.repeats.size)
    and @tells_apart(earlier.reports.size)
}

internal spec fn confirmed(report: Report) -> Report { Report { ..report, is_confirmed: true } }

// The reports from position `first` up to `end` have been confirmed, and only the revision is new
// besides.
internal spec fn History.is_confirmed_form_of(
  self,
  earlier: History,
  first: Int,
  end: Int,
) -> Bool {
  @reports.size == earlier.reports.size
    and (every at, report in earlier.reports {
      @reports[at] == if first <= at < end { confirmed(report) } else { report }
    })
    and @repeats == earlier.repeats
    and @likely_copies == earlier.likely_copies
    and @released == earlier.released
    and @unsent == earlier.unsent
    and @answered_at == earlier.answered_at
    and identical(@seen, earlier.seen)
}

internal spec fn History.is_unchanged_from(self, earlier: History) -> Bool {
  identical(self, History { ..earlier, revision: @revision })
}

// A copy with the id has moved from the list to those released, and only the revision is new
// besides.
internal spec fn History.has_released(self, id: Mark, earlier: History) -> Bool {
  identical(@seen, earlier.seen)
    and @reports == earlier.reports
    and @repeats == earlier.repeats
    and @unsent == earlier.unsent
    and @answered_at == earlier.answered_at
    and any at, held in earlier.likely_copies {
      id_mark(held.record) == id
        and @likely_copies == earlier.likely_copies.without(at)
        and @released == earlier.released + [held.record]
    }
}
