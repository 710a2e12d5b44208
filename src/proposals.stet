// What a run has worked out, before and while its notices are sent.

import ./entries { LikelyCopy }
import ./history {
  History, confirming_keeps_proposal, is_fresh, listing_is_fair, matches_are_held, partway_is_sound,
}
import ./marks { Mark, Results }
import ./searches { Search, satisfies }

internal type Proposal {
  pub readonly history: History,  // It has all of the run's new reports.
  pub readonly told: Size,        // The reports from this position on are still to be delivered.
  pub readonly search: read Search,
  pub readonly results: read Results,
  pub readonly now: Moment,
  pub readonly start: ProofOnly<History>,  // The history before it had any of the new reports.
  guesses: Map<Mark, LikelyCopy>,
}
  claim @start.reports.size <= @told <= @history.reports.size
  claim @history.is_proposal(@start, @guesses, @search, @results, @now)
  claim every at in @told..@history.reports.size {
    report = @history.reports[at]
    satisfies(report.record, @search)
      and @results.has_found(report.record)
      and not @start.recognizes(report.record)
      and is_fresh(report, @search, @now)
  }

// Logs the run's new matches in a copy of `start`. This doesn't know the limit on a notice, so that
// can't change what's reported.
internal fn propose(start: History, search: Search, results: Results, now: Moment) -> Proposal {
  from search, results

  proved require start.has_followed(results)
  proved require results.sightings[results.found_count..] == start.unsent

  claim result.is_for(start, search, results, now)
  claim result.told == start.reports.size and result.history.revision == start.revision

  var history = start.paced_copy()
  guesses = history.log_new_matches(search, results, now)
  spec judged = history
  history.tidy_unsent()
  history.list_copies(guesses)
  proof listing_is_fair(history, judged, guesses, search, results)
  proof matches_are_held(history, judged, guesses, search, results)

  told = start.reports.size
  Proposal { history, told, search, results, now, start: proof_only(start), guesses }
}

// Notes that the reports before position `end` have reached the user.
internal fn Proposal.confirm(edit self, end: Size) {
  proved require @told <= end <= @history.reports.size

  claim @continues(old self) and @told == end and @history.revision == old @history.revision

  @history.confirm(@told, end)
  proof confirming_keeps_proposal(
    @history,
    old @history,
    @told,
    end,
    @start,
    @guesses,
    @search,
    @results,
    @now,
  )
  @told = end
}

internal fn Proposal.raise_revision(edit self) {
  claim @continues(old self) and @told == old @told
  claim @history.revision == old @history.revision + 1us

  @history.raise_revision()
}

// Gives the history that the run started from just the new reports before position `end`.
internal fn Proposal.apply_up_to(self, end: Size, edit history: History) {
  proved require identical(history, @start), history.reports.size <= end <= @history.reports.size

  claim history.reports == @history.reports[..end] and history.revision == @history.revision
  claim history.is_sound(@start, @search, @results, @now) and history.keeps_ties(@history, @results)
  claim every at in end..@history.reports.size {
    not history.recognizes(@history.reports[at].record)
  }

  history.advance_to(end, @history, @guesses, @results)
  proof partway_is_sound(history, @history, @start, @guesses, @search, @results, @now)
}

internal fn Proposal.into_history(take self) -> History { take @history }

internal spec fn Proposal.is_for(
  self,
  start: History,
  search: Search,
  results: Results,
  now: Moment,
) -> Bool {
  identical(@start, start)
    and identical(@search, search)
    and identical(@results, results)
    and @now == now
}

// This is the earlier proposal, apart from the reports that it has since confirmed and its
// revision.
internal spec fn Proposal.continues(self, earlier: Proposal) -> Bool {
  @is_for(earlier.start, earlier.search, earlier.results, earlier.now)
    and @history.is_confirmed_form_of(earlier.history, earlier.told, @told)
    and @history.revision >= earlier.history.revision
}
