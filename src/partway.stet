// The history of a run that has only sent some of its new reports.

part of history

// Takes as much of `proposed` as is true once the log ends at `end`. The later reports are left as
// a failed notice's are: unseen, with their records kept and the guesses about them dropped.
//
// `proposed` is a copy of this history that has logged the run's matches.
internal fn History.advance_to(
  edit self,
  end: Size,
  proposed: History,
  guesses: Map<Mark, LikelyCopy>,
  results: Results,
) {
  @take_reports(end, proposed)
  @list_copies(guesses)
  @keep_unsent(results, proposed)
  @revision = proposed.revision
}

// Adds the new reports that come before `end`, with their repeats.
fn History.take_reports(edit self, end: Size, proposed: History) {
  for at in @reports.size..end {
    _ = @seen.add(Sighting(proposed.reports[at].record), at)
    @reports.push(proposed.reports[at])
  }

  // A new report's repeats are all learned before the next report is logged.
  for at in @repeats.size..proposed.repeats.size {
    repeat = proposed.repeats[at]
    if repeat.report >= end { break }
    _ = @seen.add(Sighting(repeat.record), repeat.report)
    @repeats.push(repeat)
  }
}

internal spec fn confirmed(report: Report) -> Report { Report { ..report, is_confirmed: true } }

// The reports from position `first` on have been confirmed, and only the revision is new besides.
internal spec fn History.is_confirmed_form_of(self, proposed: History, first: Int) -> Bool {
  0 <= first <= proposed.reports.size
    and @reports == proposed.reports[..first] + proposed.reports[first..].map(confirmed)
    and @repeats == proposed.repeats
    and @likely_copies == proposed.likely_copies
    and @unsent == proposed.unsent
    and identical(@seen, proposed.seen)
}
