// The history of a run that has only sent some of its new reports.

part of history

// Takes as much of `proposed` as is true once the log ends at `end`. The later reports are left as
// a failed notice's are: unseen, with their records kept and the guesses about them dropped.
//
// `proposed` is a copy of this history that has logged the run's matches.
internal fn History.advance_to(
  edit self,
  end: Size,
  proposed: History,
  guesses: Map<Mark, LikelyCopy>,
  results: Results,
) {
  proved require proposed.grew_from(self), @reports.size <= end <= proposed.reports.size
  proved require every id, guess in guesses { id == id_mark(guess.record) }

  claim @reports.size == end and @has_advanced(old self, proposed, guesses, results)
  claim @revision == proposed.revision

  @take_reports(end, proposed)
  @list_copies(guesses)
  @keep_unsent(results, proposed)
  @revision = proposed.revision
}

// Adds the new reports that come before `end`, with their repeats.
fn History.take_reports(edit self, end: Size, proposed: History) {
  proved require proposed.grew_from(self), @reports.size <= end <= proposed.reports.size

  claim @reports.size == end and @is_cut_from(proposed) and @remembers_all(old self)
  claim @repeats.size >= old @repeats.size
  claim identical(self, History { ..old self, reports: @reports, repeats: @repeats, seen: @seen })

  for at in @reports.size..end {
    invariant @reports == proposed.reports[..at]
    invariant proposed.remembers_all(self) and @remembers_all(old self)

    give_way()
    _ = @seen.add(Sighting(proposed.reports[at].record), at)
    @reports.push(proposed.reports[at])
  }

  // A new report's repeats are all learned before the next report is logged.
  for at in @repeats.size..proposed.repeats.size {
    invariant @repeats == proposed.repeats[..at]
    invariant proposed.remembers_all(self) and @remembers_all(old self)

    give_way()
    repeat = proposed.repeats[at]
    if repeat.report >= end { break }
    _ = @seen.add(Sighting(repeat.record), repeat.report)
    @repeats.push(repeat)
  }

  proof cut_knows_as_much(self, proposed)
}

// Keeps the results that `proposed` would have added, since their notices haven't been sent.
fn History.keep_unsent(edit self, results: Results, proposed: History) {
  claim identical(self, History { ..old self, unsent: @unsent })
  claim every kept in @unsent { results.has(kept.record) }
  claim every kept in @unsent {
    proposed.seen.has_id(kept.id) or results.sightings[results.found_count..].has(kept)
  }

  claim every at, sighting in results.sightings {
    if at >= results.found_count or proposed.seen.has_id(sighting.id) {
      @seen.has_id(sighting.id)
        or has_tie(@unsent, sighting.id, sighting.details, sighting.record.birth_year)
    }
  }

  // A notice may fail every day for months, so each tie is only kept once.
  var ties = Set<(Mark, Mark, Year?)>(), unsent = List<Sighting>()
  for at, sighting in results.sightings {
    invariant every tie in ties { has_tie(unsent, tie.0, tie.1, tie.2) }

    give_way()
    was_in_notice = at >= results.found_count or proposed.seen.has_id(sighting.id)
    if not was_in_notice or @seen.has_id(sighting.id) { continue }
    if ties.add((sighting.id, sighting.details, sighting.record.birth_year)) {
      unsent.push(sighting)
    }
  }

  @unsent = unsent
}
