// What one saved search has reported, and the seen set that keeps it from doing so twice.

part history/corrections, history/listing, history/matches, history/partway, history/saving

// Only claims and proofs use these.
part history/specs/changes, history/specs/corrections, history/specs/known, history/specs/listing
part history/specs/matches, history/specs/partway, history/specs/runs

import json { Json }
import time { Year }
import ./copies { Originals, Wording, agrees, vagueness }
import ./entries { LikelyCopy, Recognition, Repeat, Report }
import ./marks { Mark, Results, Sighting, details_mark, has_mark, id_mark }
import ./pacing { copy_list, give_way }
import ./records { Record }
import ./searches { Search, explains, satisfies }
import ./seen { Learned, Seen, are_close, have_close_years }
import ./variants { Variants }

pub type History {
  pub readonly reports: List<Report> = [],
  pub readonly repeats: List<Repeat> = [],
  // These aren't seen, and nothing is learned from them. Each id is listed once.
  pub readonly likely_copies: List<LikelyCopy> = [],
  // The copies that the user has released. Their ids are never likely copies again.
  pub readonly released: List<Record> = [],
  // The records of notices that failed or are still to be sent. They aren't seen, and are only kept
  // for what they tie together, since an archive may correct one before its notice is tried again.
  internal readonly unsent: List<Sighting> = [],
  pub readonly answered_at: Moment? = none,  // The last run in which an archive answered.
  // This rises with each save, even if the clock is set back. It's a time and not a count, so
  // that it's also above that of a save which was still on its way when the app restarted.
  pub readonly revision: Moment = Moment.epoch(),
  seen: Seen = Seen(),
}
  claim @seen.size() == @reports.size
  claim every at, report in @reports { holds(@seen, at, report.record) }
  claim every repeat in @repeats { holds(@seen, repeat.report, repeat.record) }
  claim every repeat in @repeats { repeat.report < @reports.size }
  claim every held in @likely_copies { held.report < @reports.size }
  // The seen set holds nothing else, so it can't hold back a record without a reason that's shown.
  claim is_explained(@seen, @reports, @repeats)

pub fn History.new() -> History { History {} }

// This is `copy`, but it lets other tasks run.
internal fn History.paced_copy(self) -> History {
  claim identical(result, self)

  History {
    reports: copy_list(@reports),
    repeats: copy_list(@repeats),
    likely_copies: copy_list(@likely_copies),
    released: copy_list(@released),
    unsent: copy_list(@unsent),
    answered_at: @answered_at,
    revision: @revision,
    seen: @seen.paced_copy(),
  }
}

// Returns true if the record has the id of one that was reported or of a repeat, or has the details
// of one and a year of birth that doesn't tell them apart.
pub fn History.has_seen(self, record: Record) -> Bool {
  claim result == @recognizes(record)
  claim result
    == (@has_report_or_repeat_with(id_mark(record))
      or any report in 0..@reports.size { fits(record, report, @reports, @repeats) })

  if @seen.has_id(id_mark(record)) { return true }

  details = details_mark(record)
  prove every report in 0..@reports.size {
    @seen.matches(report, details, record.birth_year) == fits(record, report, @reports, @repeats)
  }

  @seen.first_match(details, record.birth_year) is not none
}

internal fn History.note_answer(edit self, now: Moment) {
  @answered_at = now
  @start_revision(now)
}

internal fn History.start_revision(edit self, now: Moment) { @revision = max(@revision + 1ms, now) }

// Makes a save newer than the one before it. The step is as small as it can be, so that the
// revision doesn't get ahead of the clock.
internal fn History.raise_revision(edit self) {
  claim @is_unchanged_from(old self) and @revision == old @revision + 1us
  claim every record: Record { @recognizes(record) == (old self).recognizes(record) }

  @revision += 1us
}

// Notes that the reports from position `first` up to `end` have reached the user.
internal fn History.confirm(edit self, first: Size, end: Size) {
  claim @is_confirmed_form_of(old self, first, end) and @revision == old @revision
  claim @keeps_traces(old self)

  for at in first..end { @reports[at].is_confirmed = true }
}
