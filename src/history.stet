// What one saved search has reported, and the seen set that keeps it from doing so twice.

import json { Json }
import ./marks { Mark, Results, Sighting, details_mark, has_mark, id_mark }
import ./records { Record }
import ./searches { Reason, Search, explains, satisfies }

// An entry in the log. It has the record as it was spelled when it was reported.
pub data Report {
  record: Record,
  at: Moment,
  reasons: List<Reason>,
  is_confirmed: Bool = false,  // It stays false if nobody knows whether the notice arrived.
}

pub Report is Json

Report is Shown {
  fn text(self) -> Text {
    var text = "{@record}: not seen before"
    for reason in @reasons { text.add(", {reason}") }
    text
  }
}

// A new form of a reported record, which was held back. `report` is a position in the log.
pub data Repeat { record: Record, at: Moment, report: Size, recognized_by: Recognition }

// What a repeat shares with the reported record, or with an earlier repeat of it.
pub type Recognition = same_id | same_details

pub type History {
  pub readonly reports: List<Report> = [],
  pub readonly repeats: List<Repeat> = [],
  // The records of notices that failed. They aren't seen, and are only kept for what they tie
  // together, since an archive may correct one before its notice is tried again.
  internal readonly unsent: List<Sighting> = [],
  pub readonly answered_at: Moment? = none,  // The last run in which an archive answered.
  // This rises with each save, even if the clock is set back. It's a time and not a count, so
  // that it's also above that of a save which was still on its way when the app restarted.
  pub readonly revision: Moment = Moment.epoch(),
  seen: Map<Mark, Size> = Map(),  // Each mark leads to the report that it belongs to.
}
  claim every report in @reports { has_both_marks(@seen, report.record) }
  claim every repeat in @repeats { has_both_marks(@seen, repeat.record) }
  claim every repeat in @repeats { repeat.report < @reports.size }
  // The seen set holds nothing else, so it can't hold back a record without a reason that's shown.
  claim every mark, report in @seen { belongs_to(mark, report, @reports, @repeats) }

spec fn has_both_marks(seen: Map<Mark, Size>, record: Record) -> Bool {
  seen.has(id_mark(record)) and seen.has(details_mark(record))
}

// The mark is one of that report's, or of one of its repeats.
spec fn belongs_to(mark: Mark, report: Int, reports: [Report], repeats: [Repeat]) -> Bool {
  0 <= report < reports.size
    and (has_mark(reports[report].record, mark)
      or any repeat in repeats { repeat.report == report and has_mark(repeat.record, mark) })
}

pub fn History.new() -> History { History {} }

// The seen set is rebuilt from the records and isn't saved, since a later version of Unicode or of
// this package may give a name another key.
data SavedHistory {
  reports: List<Report>,
  repeats: List<Repeat>,
  unsent: List<Record> = [],
  answered_at: Moment?,
  revision: Moment,
} where repeats.all(repeat => repeat.report < reports.size), "a repeat has no report"

SavedHistory is Json { is_saved = true }

// A restart loses nothing: the same records are held back, including the forms learned as repeats.
pub proof fn history_reads_back(history: History, record: Record) {
  spec restored = History.from_json(history.to_json())

  claim restored.reports == history.reports and restored.repeats == history.repeats
  claim restored.unsent == history.unsent
  claim restored.answered_at == history.answered_at and restored.revision == history.revision
  claim restored.has_seen(record) == history.has_seen(record)
}

pub fn History.to_json(self) -> Text {
  json.encode(SavedHistory {
    reports: @reports,
    repeats: @repeats,
    unsent: @unsent.map(sighting => sighting.record),
    answered_at: @answered_at,
    revision: @revision,
  })
}

// Fails if the text is damaged. Don't carry on with an empty history then, or every record will be
// reported again.
pub fn History.from_json(text: [u8]) -> History fails json.Error {
  SavedHistory { reports, repeats, unsent, answered_at, revision } =
    json.decode_saved<SavedHistory>(text)
  var seen = Map<Mark, Size>()
  for at, report in reports { add_marks(edit seen, report.record, at) }
  for repeat in repeats { add_marks(edit seen, repeat.record, repeat.report) }
  History { reports, repeats, unsent: unsent.map(Sighting.new), answered_at, revision, seen }
}

fn add_marks(edit seen: Map<Mark, Size>, record: Record, report: Size) {
  _ = seen.get_or_insert(id_mark(record), report)
  _ = seen.get_or_insert(details_mark(record), report)
}

// Returns true if the record has the id or the details of one that was reported, or of a repeat.
pub fn History.has_seen(self, record: Record) -> Bool {
  claim result == (@is_listed(id_mark(record)) or @is_listed(details_mark(record)))

  @seen.has(id_mark(record)) or @seen.has(details_mark(record))
}

// A report or a repeat has the mark.
spec fn History.is_listed(self, mark: Mark) -> Bool {
  (any report in @reports { has_mark(report.record, mark) })
    or any repeat in @repeats { has_mark(repeat.record, mark) }
}

// No report from position `first` on has the id or the details of any report before it.
pub spec fn is_all_new(reports: [Report], first: Int) -> Bool {
  every at, report in reports {
    if at >= first {
      every earlier in 0..at { not is_same_record(reports[earlier].record, report.record) }
    }
  }
}

// The report has the reasons that it matched, and is as a run at `now` first logs it.
pub spec fn is_fresh(report: Report, search: Search, now: Moment) -> Bool {
  explains(report.reasons, report.record, search) and report.at == now and not report.is_confirmed
}

spec fn is_same_record(a: Record, b: Record) -> Bool {
  id_mark(a) == id_mark(b) or details_mark(a) == details_mark(b)
}

internal spec fn History.remembers_all(self, earlier: History) -> Bool {
  every mark, _ in earlier.seen { @seen.has(mark) }
}

// The repeats are the earlier ones, followed by records from `results`.
internal spec fn History.has_only_learned_from(self, results: Results, earlier: History) -> Bool {
  @repeats.size >= earlier.repeats.size
    and @repeats[..earlier.repeats.size] == earlier.repeats
    and every at in earlier.repeats.size..@repeats.size { results.has(@repeats[at].record) }
}

// Each new repeat leads back to a report, and each earlier one that did so still does. One that was
// read from a file may not, since another version's keys may have made it.
internal spec fn History.keeps_traces(self, earlier: History) -> Bool {
  every at in 0..@repeats.size {
    if at >= earlier.repeats.size or is_traced(at, earlier.reports, earlier.repeats) {
      is_traced(at, @reports, @repeats)
    }
  }
}

// The repeat at `at` shares the mark that it names with its report, or an earlier repeat of that.
spec fn is_traced(at: Int, reports: [Report], repeats: [Repeat]) -> Bool {
  opaque
  repeat = repeats.get(at) else return false
  shared = match repeat.recognized_by {
    :same_id => id_mark(repeat.record)
    :same_details => details_mark(repeat.record)
  }

  belongs_to(shared, repeat.report, reports, repeats[..at])
}

internal spec fn History.knows_both_marks(self, record: Record) -> Bool {
  has_both_marks(@seen, record)
}

// Later runs will know that the record's id and its details go together.
internal spec fn History.remembers_tie(self, record: Record) -> Bool {
  @knows_both_marks(record) or has_tie(@unsent, id_mark(record), details_mark(record))
}

spec fn has_tie(sightings: [Sighting], id: Mark, details: Mark) -> Bool {
  any sighting in sightings { sighting.id == id and sighting.details == details }
}

// No result has one mark that's been seen and another that's still to be learned.
internal spec fn History.has_followed(self, results: Results) -> Bool {
  every sighting in results.sightings { @seen.has(sighting.id) == @seen.has(sighting.details) }
}

// Each record has the id or the details of the one before it.
pub spec fn is_chain(chain: [Sighting]) -> Bool {
  every at in 1..chain.size {
    chain[at - 1].id == chain[at].id or chain[at - 1].details == chain[at].details
  }
}

// Once the results have been followed, a chain of them that starts at a seen record is all seen.
internal proof fn chain_is_seen(history: History, results: Results, chain: [Sighting], at: Int) {
  require history.has_followed(results), is_chain(chain), 0 <= at < chain.size
  require every link in chain { results.has(link.record) }
  require history.has_seen(chain[0].record)
  decreases at

  claim history.seen.has(chain[at].id) and history.seen.has(chain[at].details)

  if at > 0 { chain_is_seen(history, results, chain, at - 1) }
}

internal fn History.note_answer(edit self, now: Moment) {
  @answered_at = now
  @revision = max(@revision + 1ms, now)
}

// Marks a run's second save as newer than its first. The step is as small as it can be, so that the
// revision doesn't get ahead of the clock.
internal fn History.raise_revision(edit self) { @revision += 1us }

// Learns the new ids and spellings of reported records. It looks at results that fail the filters
// too, since a later correction may bring one of those back into the search.
//
// Call this before `log_new_matches`. Otherwise a corrected copy that's listed ahead of the record
// that it corrects would look new.
internal fn History.follow_corrections(edit self, results: Results, now: Moment) {
  claim @reports == old @reports and @remembers_all(old self)
  claim @has_only_learned_from(results, old self) and @keeps_traces(old self)
  claim @has_followed(results) and @unsent == old @unsent

  for mark, _ in results.positions {
    invariant every sighting in results.sightings {
      (if @seen.has(sighting.id) { _rest.has(sighting.id) or @seen.has(sighting.details) })
        and if @seen.has(sighting.details) { _rest.has(sighting.details) or @seen.has(sighting.id) }
    }

    if @seen.has(mark) { @follow(mark, results, now) }
  }
}

// Adds each record that was found, matches the search and hasn't been seen to the end of the log.
internal fn History.log_new_matches(edit self, search: Search, results: Results, now: Moment) {
  spec before = old @reports.size

  claim @reports.size >= before and @reports[..before] == old @reports and @remembers_all(old self)
  claim every at in before..@reports.size { satisfies(@reports[at].record, search) }
  claim every at in before..@reports.size { not (old self).has_seen(@reports[at].record) }
  claim every at in before..@reports.size { results.has_found(@reports[at].record) }
  claim every at in before..@reports.size { is_fresh(@reports[at], search, now) }
  claim is_all_new(@reports, before) and @unsent == old @unsent and @revision == old @revision
  claim if @reports.size == before { identical(self, old self) }
  claim @has_only_learned_from(results, old self) and @keeps_traces(old self)
  claim if (old self).has_followed(results) { @has_followed(results) }
  claim every sighting in results.sightings[..results.found_count] {
    if satisfies(sighting.record, search) { @seen.has(sighting.id) or @seen.has(sighting.details) }
  }

  for at, sighting in results.sightings[..results.found_count] {
    invariant @reports.size >= before
      and @reports[..before] == old @reports
      and @remembers_all(old self)
    invariant every added in before..@reports.size {
      not (old self).has_seen(@reports[added].record)
    }

    invariant @has_only_learned_from(results, old self) and @keeps_traces(old self)
    invariant if (old self).has_followed(results) { @has_followed(results) }
    invariant if @reports.size == before { identical(self, old self) }
    invariant every done in results.sightings[..at] {
      if satisfies(done.record, search) { @seen.has(done.id) or @seen.has(done.details) }
    }

    if @seen.has(sighting.id) or @seen.has(sighting.details) { continue }
    reasons = search.reasons_for(sighting.record) else continue

    @add_report(sighting, reasons, now)
    @follow(sighting.id, results, now)
    @follow(sighting.details, results, now)
  }
}

// Keeps the results that `proposed` would have added, since its notice failed.
internal fn History.keep_unsent(edit self, results: Results, proposed: History) {
  claim identical(self, History { ..old self, unsent: @unsent })
  claim every kept in @unsent { results.has(kept.record) }
  claim every at, sighting in results.sightings {
    if at >= results.found_count or proposed.seen.has(sighting.id) {
      @seen.has(sighting.id) or has_tie(@unsent, sighting.id, sighting.details)
    }
  }

  // A notice may fail every day for months, so each tie is only kept once.
  var ties = Set<(Mark, Mark)>(), unsent = List<Sighting>()
  for at, sighting in results.sightings {
    invariant every kept in unsent { results.has(kept.record) }
    invariant every tie in ties { has_tie(unsent, tie.0, tie.1) }
    invariant every k, done in results.sightings[..at] {
      if k >= results.found_count or proposed.seen.has(done.id) {
        @seen.has(done.id) or ties.has((done.id, done.details))
      }
    }

    was_in_notice = at >= results.found_count or proposed.seen.has(sighting.id)
    if was_in_notice and not @seen.has(sighting.id) and ties.add((sighting.id, sighting.details)) {
      unsent.push(sighting)
    }
  }

  @unsent = unsent
}

// Drops the unsent records that a report now accounts for.
internal fn History.tidy_unsent(edit self) {
  claim identical(self, History { ..old self, unsent: @unsent })
  claim every sighting in @unsent { (old @unsent).has(sighting) }
  claim every sighting in old @unsent { @seen.has(sighting.id) or @unsent.has(sighting) }

  @unsent = @unsent.filter(sighting => not @seen.has(sighting.id))
}

// Notes that the reports from position `first` on have reached the user.
internal fn History.confirm_from(edit self, first: Size) {
  claim @reports.size == old @reports.size and @keeps_traces(old self)
  claim identical(@seen, old @seen) and @repeats == old @repeats and @unsent == old @unsent
  claim every at, report in @reports {
    report
      == if at < first {
        old @reports[at]
      } else {
        Report { ..old @reports[at], is_confirmed: true }
      }
  }

  for at in first..@reports.size { @reports[at].is_confirmed = true }
}

// Marks as seen every result that a chain of shared ids and details leads to from `start`.
fn History.follow(edit self, start: Mark, results: Results, now: Moment) {
  require @seen.has(start)

  claim @reports == old @reports and @remembers_all(old self)
  claim @has_only_learned_from(results, old self) and @keeps_traces(old self)
  claim every sighting in results.sightings { @has_crossed(sighting, start, old self, []) }

  var pending: List<Mark> = [start]
  while pending.pop() is some(mark) {
    invariant @reports == old @reports and @remembers_all(old self)
    invariant @has_only_learned_from(results, old self) and @keeps_traces(old self)
    invariant every waiting in pending { @seen.has(waiting) }
    invariant every sighting in results.sightings {
      @has_crossed(sighting, start, old self, pending)
    }

    for done, at in results.positions[mark] {
      invariant @reports == old @reports and @remembers_all(old self)
      invariant @has_only_learned_from(results, old self) and @keeps_traces(old self)
      invariant @seen.has(mark) and every waiting in pending { @seen.has(waiting) }
      invariant every k, sighting in results.sightings {
        results.positions[mark][done..].has(k) or @has_crossed(sighting, start, old self, pending)
      }

      if @add_repeat(results.sightings[at], mark, now) is some(learned) { pending.push(learned) }
    }
  }
}

// If a search from `start` has reached one of the sighting's marks, the other has been seen too.
spec fn History.has_crossed(
  self,
  sighting: Sighting,
  start: Mark,
  earlier: History,
  pending: [Mark],
) -> Bool {
  (if @has_reached(sighting.id, start, earlier, pending) { @seen.has(sighting.details) })
    and if @has_reached(sighting.details, start, earlier, pending) { @seen.has(sighting.id) }
}

spec fn History.has_reached(
  self,
  mark: Mark,
  start: Mark,
  earlier: History,
  pending: [Mark],
) -> Bool {
  (mark == start or (@seen.has(mark) and not earlier.seen.has(mark))) and not pending.has(mark)
}

fn History.add_report(edit self, sighting: Sighting, take reasons: List<Reason>, now: Moment) {
  proved require not @seen.has(sighting.id), not @seen.has(sighting.details)

  claim @reports
    == old @reports + [Report { record: sighting.record, at: now, reasons: old reasons }]
  claim @repeats == old @repeats and @keeps_traces(old self)
  claim every mark: Mark {
    @seen.has(mark) == ((old @seen).has(mark) or mark == sighting.id or mark == sighting.details)
  }

  @seen[sighting.id] = @reports.size
  @seen[sighting.details] = @reports.size
  @reports.push(Report { record: sighting.record, at: now, reasons })
}

// One of the sighting's marks is `known`. If the other is new, this learns it and returns it.
fn History.add_repeat(edit self, sighting: Sighting, known: Mark, now: Moment) -> Mark? {
  proved require @seen.has(known), known == sighting.id or known == sighting.details

  claim @reports == old @reports and @seen.has(sighting.id) and @seen.has(sighting.details)
  claim every mark: Mark { @seen.has(mark) == ((old @seen).has(mark) or result == mark) }
  claim @keeps_traces(old self)
  claim match result {
    some(learned) => not (old @seen).has(learned)
      and @repeats.size == old @repeats.size + 1
      and @repeats[..old @repeats.size] == old @repeats
      and @repeats[old @repeats.size].record == sighting.record
    none => @repeats == old @repeats
  }

  (other, recognized_by) = match known {
    :id(_, _) => (sighting.details, Recognition.same_id)
    :details(_) => (sighting.id, Recognition.same_details)
  }

  if @seen.has(other) { return none }
  report = @seen[known]
  @seen[other] = report
  @repeats.push(Repeat { record: sighting.record, at: now, report, recognized_by })
  other
}
