// The history of a run that has only sent some of its new reports.

part of history

// Takes as much of `proposed` as is true once the log ends at `end`. The later reports are left as
// a failed notice's are: unseen, with their records kept and the guesses about them dropped.
//
// `proposed` is a copy of this history that has logged the run's matches.
internal fn History.advance_to(
  edit self,
  end: Size,
  proposed: History,
  guesses: Map<Mark, LikelyCopy>,
  results: Results,
) {
  @take_reports(end, proposed)
  @list_copies(guesses)
  @keep_unsent(results, proposed)
  @revision = proposed.revision
}

// Adds the new reports that come before `end`, with their repeats.
fn History.take_reports(edit self, end: Size, proposed: History) {
  for at in @reports.size..end {
    _ = @seen.add(Sighting(proposed.reports[at].record), at)
    @reports.push(proposed.reports[at])
  }

  // A new report's repeats are all learned before the next report is logged.
  for at in @repeats.size..proposed.repeats.size {
    repeat = proposed.repeats[at]
    if repeat.report >= end { break }
    _ = @seen.add(Sighting(repeat.record), repeat.report)
    @repeats.push(repeat)
  }
}
