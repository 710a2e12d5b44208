// What one saved search has reported, and the seen set that keeps it from doing so twice.

part history/saving, listing, partway

import json { Json }
import time { Year }
import ./copies { Originals, Wording, agrees, vagueness }
import ./entries { LikelyCopy, Recognition, Repeat, Report }
import ./marks { Mark, Results, Sighting, details_mark, has_mark, id_mark }
import ./pacing { copy_list, give_way }
import ./records { Record }
import ./searches { Search, explains, satisfies }
import ./seen { Learned, Seen, are_close, have_close_years }
import ./variants { Variants }

pub type History {
  pub readonly reports: List<Report> = [],
  pub readonly repeats: List<Repeat> = [],
  // These aren't seen, and nothing is learned from them. Each id is listed once.
  pub readonly likely_copies: List<LikelyCopy> = [],
  // The copies that the user has released. Their ids are never likely copies again.
  pub readonly released: List<Record> = [],
  // The records of notices that failed or are still to be sent. They aren't seen, and are only kept
  // for what they tie together, since an archive may correct one before its notice is tried again.
  internal readonly unsent: List<Sighting> = [],
  pub readonly answered_at: Moment? = none,  // The last run in which an archive answered.
  // This rises with each save, even if the clock is set back. It's a time and not a count, so
  // that it's also above that of a save which was still on its way when the app restarted.
  pub readonly revision: Moment = Moment.epoch(),
  seen: Seen = Seen(),
}
  claim @seen.size() == @reports.size
  claim every at, report in @reports { holds(@seen, at, report.record) }
  claim every repeat in @repeats { holds(@seen, repeat.report, repeat.record) }
  claim every repeat in @repeats { repeat.report < @reports.size }
  claim every held in @likely_copies { held.report < @reports.size }
  // The seen set holds nothing else, so it can't hold back a record without a reason that's shown.
  claim is_explained(@seen, @reports, @repeats)

// The record's id is known, and its details and any year of birth are known for that report.
spec fn holds(seen: Seen, report: Int, record: Record) -> Bool {
  seen.has_id(id_mark(record)) and seen.holds(report, details_mark(record), record.birth_year)
}

spec fn is_explained(seen: Seen, reports: [Report], repeats: [Repeat]) -> Bool {
  (every id: Mark {
    if seen.report_with_id(id) is some(report) { belongs_to(id, report, reports, repeats) }
  })
    and every report in 0..seen.size() {
      (every details: Mark {
        if seen.has_details(report, details) { belongs_to(details, report, reports, repeats) }
      })
        and every year: Year {
          if seen.has_year(report, year) { is_year_of(year, report, reports, repeats) }
        }
    }
}

// The mark is one of that report's, or of one of its repeats.
spec fn belongs_to(mark: Mark, report: Int, reports: [Report], repeats: [Repeat]) -> Bool {
  0 <= report < reports.size
    and (has_mark(reports[report].record, mark)
      or any repeat in repeats { repeat.report == report and has_mark(repeat.record, mark) })
}

spec fn is_year_of(year: Year, report: Int, reports: [Report], repeats: [Repeat]) -> Bool {
  0 <= report < reports.size
    and (reports[report].record.birth_year == year
      or any repeat in repeats { repeat.report == report and repeat.record.birth_year == year })
}

// The report has the record's details. And the record has no year of birth, or none is known for
// the report, or it's within one of a known year.
spec fn fits(record: Record, report: Int, reports: [Report], repeats: [Repeat]) -> Bool {
  belongs_to(details_mark(record), report, reports, repeats)
    and if record.birth_year is some(year) {
      (every known: Year { not is_year_of(known, report, reports, repeats) }) or any known: Year {
        is_year_of(known, report, reports, repeats) and are_close(year, known)
      }
    }
}

pub fn History.new() -> History { History {} }

// This is `copy`, but it lets other tasks run.
internal fn History.paced_copy(self) -> History {
  claim identical(result, self)

  History {
    reports: copy_list(@reports),
    repeats: copy_list(@repeats),
    likely_copies: copy_list(@likely_copies),
    released: copy_list(@released),
    unsent: copy_list(@unsent),
    answered_at: @answered_at,
    revision: @revision,
    seen: @seen.paced_copy(),
  }
}

// Returns true if the record has the id of one that was reported or of a repeat, or has the details
// of one and a year of birth that doesn't tell them apart.
pub fn History.has_seen(self, record: Record) -> Bool {
  claim result == @recognizes(record)
  claim result
    == (@has_report_or_repeat_with(id_mark(record))
      or any report in 0..@reports.size { fits(record, report, @reports, @repeats) })

  if @seen.has_id(id_mark(record)) { return true }

  details = details_mark(record)
  prove every report in 0..@reports.size {
    @seen.matches(report, details, record.birth_year) == fits(record, report, @reports, @repeats)
  }

  @seen.first_match(details, record.birth_year) is not none
}

// This is `has_seen`, for claims that can't suppose that it returns.
internal spec fn History.recognizes(self, record: Record) -> Bool {
  opaque
  @seen.has_id(id_mark(record)) or any report in 0..@reports.size {
    @seen.matches(report, details_mark(record), record.birth_year)
  }
}

// The record is seen whatever is learned later. One with a year of birth that only fits a report
// with none isn't, since that report may turn out to be a namesake's.
internal spec fn History.is_surely_seen(self, record: Record) -> Bool {
  @seen.has_id(id_mark(record)) or any report in 0..@reports.size {
    @seen.has_details(report, details_mark(record))
      and if record.birth_year is some(year) {
        any known: Year { @seen.has_year(report, known) and are_close(year, known) }
      }
  }
}

internal spec fn History.has_id_of(self, sighting: Sighting) -> Bool { @seen.has_id(sighting.id) }

internal spec fn History.knows_id_of(self, record: Record) -> Bool { @seen.has_id(id_mark(record)) }

// A report or a repeat has the mark.
spec fn History.has_report_or_repeat_with(self, mark: Mark) -> Bool {
  (any report in @reports { has_mark(report.record, mark) })
    or any repeat in @repeats { has_mark(repeat.record, mark) }
}

// No report from position `first` on is plainly the same record as any report before it.
pub spec fn is_all_new(reports: [Report], first: Int) -> Bool {
  every at, report in reports {
    if at >= first {
      every earlier in 0..at { not is_same_record(reports[earlier].record, report.record) }
    }
  }
}

// The report has the reasons that it matched, and is as a run at `now` first logs it.
pub spec fn is_fresh(report: Report, search: Search, now: Moment) -> Bool {
  explains(report.reasons, report.record, search) and report.at == now and not report.is_confirmed
}

spec fn is_same_record(earlier: Record, later: Record) -> Bool {
  id_mark(earlier) == id_mark(later)
    or (details_mark(earlier) == details_mark(later)
      and if later.birth_year is some(year) {
        earlier.birth_year is some(known) and are_close(year, known)
      })
}

// No report from position `first` on could be a repeat of an earlier one, by all that's known.
internal spec fn History.tells_apart(self, first: Int) -> Bool {
  every at, report in @reports {
    if at >= first {
      @seen.report_with_id(id_mark(report.record)) == at and every earlier in 0..at {
        not @seen.matches(earlier, details_mark(report.record), report.record.birth_year)
      }
    }
  }
}

internal spec fn History.remembers_all(self, earlier: History) -> Bool {
  @seen.remembers_all(earlier.seen)
}

// The repeats are the earlier ones, followed by records from `results` that are dated `now`.
internal spec fn History.has_only_learned_from(
  self,
  results: Results,
  earlier: History,
  now: Moment,
) -> Bool {
  @repeats.size >= earlier.repeats.size
    and @repeats[..earlier.repeats.size] == earlier.repeats
    and every at in earlier.repeats.size..@repeats.size {
      results.has(@repeats[at].record) and @repeats[at].at == now
    }
}

// Each new repeat leads back to a report, and each earlier one that did so still does. One that was
// read from a file may not, since another version's keys may have made it.
internal spec fn History.keeps_traces(self, earlier: History) -> Bool {
  every at in 0..@repeats.size {
    if at >= earlier.repeats.size or is_traced(at, earlier.reports, earlier.repeats) {
      is_traced(at, @reports, @repeats)
    }
  }
}

// The repeat at `at` has the id of its report or of an earlier repeat of that, or else fitted it.
spec fn is_traced(at: Int, reports: [Report], repeats: [Repeat]) -> Bool {
  opaque
  repeat = repeats.get(at) else return false
  match repeat.recognized_by {
    :same_id => belongs_to(id_mark(repeat.record), repeat.report, reports, repeats[..at])
    :same_details => fits(repeat.record, repeat.report, reports, repeats[..at])
  }
}

// The record's details and year of birth are known for the report that its id belongs to.
internal spec fn History.knows_all_of(self, record: Record) -> Bool {
  @seen.report_with_id(id_mark(record)) is some(report) and holds(@seen, report, record)
}

spec fn History.has_learned(self, sighting: Sighting) -> Bool {
  @seen.report_with_id(sighting.id) is some(report)
    and @seen.holds(report, sighting.details, sighting.record.birth_year)
}

// Later runs will know that the record's id, its details and its year of birth go together.
internal spec fn History.remembers_tie(self, record: Record) -> Bool {
  @knows_all_of(record)
    or has_tie(@unsent, id_mark(record), details_mark(record), record.birth_year)
}

spec fn has_tie(sightings: [Sighting], id: Mark, details: Mark, born: Year?) -> Bool {
  any sighting in sightings {
    sighting.id == id and sighting.details == details and sighting.record.birth_year == born
  }
}

// No result that's been seen has anything that's still to be learned.
internal spec fn History.has_followed(self, results: Results) -> Bool {
  @has_followed_ids(results) and every report in 0..@reports.size { @is_settled(report, results) }
}

spec fn History.has_followed_ids(self, results: Results) -> Bool {
  every sighting in results.sightings {
    if @seen.has_id(sighting.id) { @has_learned(sighting) }
  }
}

// No result with a new id matches the report.
spec fn History.is_settled(self, report: Int, results: Results) -> Bool {
  every sighting in results.sightings { not @is_waiting(sighting, report) }
}

spec fn History.is_waiting(self, sighting: Sighting, report: Int) -> Bool {
  not @seen.has_id(sighting.id)
    and @seen.matches(report, sighting.details, sighting.record.birth_year)
}

// Each result with a new id that matches a report is pending.
spec fn History.has_queued(self, results: Results, pending: Heap<Size>) -> Bool {
  every at, sighting in results.sightings {
    every report in 0..@reports.size {
      if @is_waiting(sighting, report) { pending.items().has(at) }
    }
  }
}

// A result that has come to match a report is pending, and so is each one that was.
spec fn History.keeps_queued(
  self,
  results: Results,
  pending: Heap<Size>,
  earlier: History,
  was_pending: Heap<Size>,
) -> Bool {
  (every at in was_pending.items() { pending.items().has(at) })
    and every at, sighting in results.sightings {
      every report in 0..@reports.size {
        if @is_waiting(sighting, report) {
          earlier.is_waiting(sighting, report) or pending.items().has(at)
        }
      }
    }
}

// Each record has the id of the one before it, or its details and either no year or a close one.
pub spec fn is_chain(chain: [Sighting]) -> Bool {
  every at in 1..chain.size {
    chain[at - 1].id == chain[at].id
      or (chain[at - 1].details == chain[at].details
        and (chain[at].record.birth_year is none or have_close_years(chain[at - 1], chain[at])))
  }
}

internal proof fn seen_is_learned(history: History, results: Results) {
  require history.has_followed(results)

  claim every sighting in results.sightings {
    if history.recognizes(sighting.record) { history.knows_all_of(sighting.record) }
  }
}

// Once the results have been followed, a chain of them that starts at a seen record is all seen.
internal proof fn chain_is_seen(history: History, results: Results, chain: [Sighting], at: Int) {
  require history.has_followed(results), is_chain(chain), 0 <= at < chain.size
  require every link in chain { results.has(link.record) }
  require history.is_surely_seen(chain[0].record)
  decreases at

  claim history.knows_all_of(chain[at].record)

  if at > 0 { chain_is_seen(history, results, chain, at - 1) }
}

internal fn History.note_answer(edit self, now: Moment) {
  @answered_at = now
  @start_revision(now)
}

internal fn History.start_revision(edit self, now: Moment) { @revision = max(@revision + 1ms, now) }

// Makes a save newer than the one before it. The step is as small as it can be, so that the
// revision doesn't get ahead of the clock.
internal fn History.raise_revision(edit self) { @revision += 1us }

// Learns the new ids, spellings and years of reported records. It looks at results that fail the
// filters too, since a later correction may bring one of those back into the search.
//
// Call this before `log_new_matches`. Otherwise a corrected copy that comes ahead of the record
// that it corrects would look new.
internal fn History.follow_corrections(edit self, results: Results, now: Moment) {
  claim @only_adds_repeats(results, old self, now) and @has_followed(results)

  // Ids come first, since a year that one brings may tell its report from a namesake.
  var pending = Heap<Size>()
  for at, sighting in results.sightings {
    invariant @only_adds_repeats(results, old self, now)
    invariant every id: Mark { @seen.report_with_id(id) == (old @seen).report_with_id(id) }
    invariant every k, done in results.sightings[..at] {
      if @seen.has_id(done.id) { @has_learned(done) } else { pending.items().has(k) }
    }

    give_way()
    if @seen.report_with_id(sighting.id) is some(report) {
      _ = @add_repeat(sighting, report, now)
    } else {
      pending.push(at, is_earlier)
    }
  }

  @follow(edit pending, results, now)
}

internal spec fn History.only_adds_repeats(
  self,
  results: Results,
  earlier: History,
  now: Moment,
) -> Bool {
  @reports == earlier.reports
    and @unsent == earlier.unsent
    and @revision == earlier.revision
    and @answered_at == earlier.answered_at
    and @likely_copies == earlier.likely_copies
    and @released == earlier.released
    and @remembers_all(earlier)
    and @has_only_learned_from(results, earlier, now)
    and @keeps_traces(earlier)
    and @owns_repeats_from(earlier.repeats.size)
}

// Adds each record that was found, matches the search and hasn't been seen to the end of the log.
// Returns those that it holds back as likely copies instead, by their ids.
internal fn History.log_new_matches(
  edit self,
  search: Search,
  results: Results,
  now: Moment,
) -> Map<Mark, LikelyCopy> {
  proved require @has_followed(results)
  spec before = old @reports.size

  claim @reports.size >= before and @reports[..before] == old @reports and @remembers_all(old self)
  claim every at in before..@reports.size { satisfies(@reports[at].record, search) }
  claim every at in before..@reports.size { not (old self).recognizes(@reports[at].record) }
  claim every at in before..@reports.size { results.has_found(@reports[at].record) }
  claim every at in before..@reports.size { is_fresh(@reports[at], search, now) }
  claim is_all_new(@reports, before) and @tells_apart(before)
  claim @unsent == old @unsent and @revision == old @revision
  claim if @reports.size == before { identical(self, old self) }
  claim @has_only_learned_from(results, old self, now) and @keeps_traces(old self)
  claim @has_followed(results)
  claim @likely_copies == old @likely_copies
    and @extends(old self)
    and @only_repeats_from(before, old self)
  claim every at in before..@reports.size { @has_fair_copy_note(at, search) }
  claim @has_guessed_fairly(result, search, results)
  claim @has_judged_all(result, search, results)
  claim @has_repeats_in_order(old @repeats.size) and @has_followed_in_order(results, before)

  variants = Variants(search.variants)
  released = Set.of(@released.map(id_mark))
  var originals = Originals(), guesses = Map<Mark, LikelyCopy>()
  order = @new_results(search, results)
  for count, at in order {
    invariant @reports.size >= before
      and @reports[..before] == old @reports
      and @remembers_all(old self)
    invariant every added in before..@reports.size {
      not (old self).seen.has_id(id_mark(@reports[added].record))
        and results.has_found(@reports[added].record)
    }

    invariant @has_followed(results) and @tells_apart(before)
    invariant every done in order[..count] {
      if satisfies(results.sightings[done].record, search) {
        @seen.has_id(results.sightings[done].id)
          or @has_guessed(results.sightings[done], guesses, search)
      }
    }

    invariant originals.is_from(@reports, @repeats)
      and @has_guessed_fairly(guesses, search, results)
    invariant every added in before..@reports.size { @has_fair_copy_note(added, search) }

    give_way()
    sighting = results.sightings[at]

    // Each result that matches a report has been followed, so its id is known.
    if @seen.has_id(sighting.id) { continue }
    reasons = search.reasons_with(sighting.record, variants) else continue

    var entry = Report { record: sighting.record, at: now, reasons }
    if search.holds_back_copies and not released.has(sighting.id) {
      originals.catch_up(@reports, @repeats, variants)
      wording = Wording(sighting.record)
      if originals.first_original(wording, @seen, variants) is some(report) {
        prove @is_likely_copy(sighting.record, report, search)
        _ = guesses.get_or_insert(sighting.id, LikelyCopy {
          record: sighting.record,
          at: now,
          report,
        })

        continue
      }

      if originals.first_vaguer(wording, released, variants) is some(earlier) {
        entry.fuller_copy_of = @reports[earlier].record
      }
    }

    spec unreported = self
    @report_match(sighting, entry, results, now)
    proof copies_stay(unreported, self, search)
    proof order_stays(unreported, self, results, before, old @repeats.size)
  }

  guesses
}

// Returns the positions of the records that were found with a new id, in the order that they're
// taken. Only this is sorted, and not the results, since repeats are learned in the answers' order.
fn History.new_results(self, search: Search, results: Results) -> List<Size> {
  claim every at in result { at < results.found_count }
  claim every at in 0..results.found_count {
    @seen.has_id(results.sightings[at].id) or result.has(at)
  }

  var order = List<Size>()
  for at, sighting in results.sightings[..results.found_count] {
    give_way()
    if not @seen.has_id(sighting.id) { order.push(at) }
  }

  if search.holds_back_copies {
    order.sort_by(at => {
      give_way()
      vagueness(results.sightings[at].record)
    })
  }

  order
}

// Logs a new match, and makes a repeat of each result that it leads to.
fn History.report_match(
  edit self,
  sighting: Sighting,
  take entry: Report,
  results: Results,
  now: Moment,
) {
  proved require @has_followed(results), not @seen.has_id(sighting.id)
  proved require results.sightings.has(sighting), entry.record == sighting.record
  spec before = old @reports.size

  claim @reports == old @reports + [old entry]
  claim @seen.report_with_id(sighting.id) == before and @remembers_all(old self)
  claim @likely_copies == old @likely_copies
    and @extends(old self)
    and @only_repeats_from(before, old self)
  claim every earlier in 0..before { @seen.agrees_on(earlier, old @seen) }
  claim @owns_repeats_from(old @repeats.size)
  claim @has_only_learned_from(results, old self, now) and @keeps_traces(old self)
  claim @has_followed(results) and @unsent == old @unsent and @revision == old @revision

  report = @reports.size
  learned = @add_report(sighting, entry)
  var pending = Heap<Size>()
  queue(edit pending, @seen.newly_matching(report, sighting, learned, results))
  prove @remembers_all(old self)
  @follow_id(sighting.id, report, edit pending, results, now)
  prove @remembers_all(old self)
  prove every earlier in 0..before {
    @seen.agrees_on(earlier, old @seen) and @is_settled(earlier, results)
  }

  @follow(edit pending, results, now)
}

// Keeps the results that `proposed` would have added, since their notices haven't been sent.
fn History.keep_unsent(edit self, results: Results, proposed: History) {
  claim identical(self, History { ..old self, unsent: @unsent })
  claim every kept in @unsent { results.has(kept.record) }
  claim every kept in @unsent {
    proposed.seen.has_id(kept.id) or results.sightings[results.found_count..].has(kept)
  }

  claim every at, sighting in results.sightings {
    if at >= results.found_count or proposed.seen.has_id(sighting.id) {
      @seen.has_id(sighting.id)
        or has_tie(@unsent, sighting.id, sighting.details, sighting.record.birth_year)
    }
  }

  // A notice may fail every day for months, so each tie is only kept once.
  var ties = Set<(Mark, Mark, Year?)>(), unsent = List<Sighting>()
  for at, sighting in results.sightings {
    invariant every tie in ties { has_tie(unsent, tie.0, tie.1, tie.2) }

    give_way()
    was_in_notice = at >= results.found_count or proposed.seen.has_id(sighting.id)
    if not was_in_notice or @seen.has_id(sighting.id) { continue }
    if ties.add((sighting.id, sighting.details, sighting.record.birth_year)) {
      unsent.push(sighting)
    }
  }

  @unsent = unsent
}

// Drops the unsent records that a report now accounts for.
internal fn History.tidy_unsent(edit self) {
  claim identical(self, History { ..old self, unsent: @unsent })
  claim every sighting in @unsent { (old @unsent).has(sighting) }
  claim every sighting in old @unsent { @seen.has_id(sighting.id) or @unsent.has(sighting) }

  @unsent = @unsent.filter(sighting => {
    give_way()
    not @seen.has_id(sighting.id)
  })
}

// Notes that the reports from position `first` up to `end` have reached the user.
internal fn History.confirm(edit self, first: Size, end: Size) {
  claim @is_confirmed_form_of(old self, first, end) and @revision == old @revision
  claim @keeps_traces(old self)

  for at in first..end { @reports[at].is_confirmed = true }
}

// Makes a repeat of each pending result that matches a report, and of each that this leads to. The
// earliest goes first, since a report with no year of birth takes the first that it's offered.
fn History.follow(edit self, edit pending: Heap<Size>, results: Results, now: Moment) {
  proved require @has_followed_ids(results), @has_queued(results, pending)

  claim @only_adds_repeats(results, old self, now) and @has_followed(results)
  claim every report in 0..@reports.size {
    if (old self).is_settled(report, results) { @seen.agrees_on(report, old @seen) }
  }

  claim every repeat in @repeats[old @repeats.size..] {
    not (old self).is_settled(repeat.report, results)
  }

  while pending.pop(is_earlier) is some(at) {
    invariant @only_adds_repeats(results, old self, now)
    invariant @has_followed_ids(results) and @has_queued(results, pending)

    // A report that no result was waiting for learns nothing.
    invariant every report in 0..@reports.size {
      if (old self).is_settled(report, results) { @seen.agrees_on(report, old @seen) }
    }

    give_way()
    sighting = results.sightings[at]
    if @seen.has_id(sighting.id) { continue }
    report = @seen.first_match(sighting.details, sighting.record.birth_year) else continue
    prove not (old self).is_settled(report, results)

    @learn(sighting, report, edit pending, results, now)
    @follow_id(sighting.id, report, edit pending, results, now)
  }
}

// Each repeat that's been added belongs to the report.
spec fn History.only_repeats(self, report: Int, earlier: History) -> Bool {
  every at in earlier.repeats.size..@repeats.size { @repeats[at].report == report }
}

// Learns from every result with an id that has just been given to `report`.
fn History.follow_id(
  edit self,
  id: Mark,
  report: Size,
  edit pending: Heap<Size>,
  results: Results,
  now: Moment,
) {
  proved require id is :id(_, _), @seen.report_with_id(id) == report, @has_queued(results, pending)
  proved require every sighting in results.sightings {
    if sighting.id != id and @seen.has_id(sighting.id) { @has_learned(sighting) }
  }

  claim @only_adds_repeats(results, old self, now) and @has_queued(results, pending)
  claim every other in 0..@reports.size { other == report or @seen.agrees_on(other, old @seen) }
  claim @has_followed_ids(results) and @only_repeats(report, old self)

  for count, at in results.positions[id] {
    invariant @only_adds_repeats(results, old self, now) and @has_queued(results, pending)
    invariant @only_repeats(report, old self)
    invariant every other in 0..@reports.size {
      other == report or @seen.agrees_on(other, old @seen)
    }

    invariant every other: Mark {
      @seen.report_with_id(other) == (old @seen).report_with_id(other)
    }

    invariant every done in results.positions[id][..count] { @has_learned(results.sightings[done]) }

    give_way()
    @learn(results.sightings[at], report, edit pending, results, now)
  }
}

// Adds a repeat, and queues the results that it may lead to.
fn History.learn(
  edit self,
  sighting: Sighting,
  report: Size,
  edit pending: Heap<Size>,
  results: Results,
  now: Moment,
) {
  proved require @can_repeat(sighting, report), results.has(sighting.record)

  claim @only_adds_repeats(results, old self, now)
  claim @keeps_queued(results, pending, old self, old pending) and @only_repeats(report, old self)
  claim @seen.has_added(sighting, report, old @seen)

  learned = @add_repeat(sighting, report, now)
  queue(edit pending, @seen.newly_matching(report, sighting, learned, results))
}

fn queue(edit pending: Heap<Size>, positions: [Size]) {
  claim every at in (old pending).items() + positions { pending.items().has(at) }

  for at in positions { pending.push(at, is_earlier) }
}

fn is_earlier(at: Size, other: Size) -> Bool { at < other }

fn History.add_report(edit self, sighting: Sighting, take entry: Report) -> Learned {
  proved require not @seen.has_id(sighting.id), entry.record == sighting.record

  claim @reports == old @reports + [old entry]
  claim @repeats == old @repeats and @keeps_traces(old self)
  claim @seen.has_added(sighting, old @reports.size, old @seen) and result.details

  learned = @seen.add(sighting, @reports.size)
  @reports.push(entry)
  learned
}

spec fn History.can_repeat(self, sighting: Sighting, report: Int) -> Bool {
  @seen.report_with_id(sighting.id) == report or @is_waiting(sighting, report)
}

// Adds the sighting as a repeat of `report`, unless it has nothing that's new to that report.
fn History.add_repeat(edit self, sighting: Sighting, report: Size, now: Moment) -> Learned {
  proved require @can_repeat(sighting, report)

  claim @reports == old @reports and @keeps_traces(old self)
  claim @seen.has_added(sighting, report, old @seen)
  claim result == (old @seen).news_in(sighting, report)
  claim @repeats == old @repeats
    or (@repeats.size == old @repeats.size + 1
      and @repeats[..old @repeats.size] == old @repeats
      and @repeats[old @repeats.size].record == sighting.record
      and @repeats[old @repeats.size].report == report
      and @repeats[old @repeats.size].at == now)

  learned = @seen.add(sighting, report)
  if learned.id or learned.details or learned.year {
    recognized_by: Recognition = if learned.id { :same_details } else { :same_id }
    @repeats.push(Repeat { record: sighting.record, at: now, report, recognized_by })
  }

  learned
}
