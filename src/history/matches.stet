// Logs a run's new matches, apart from those that it takes for likely copies.

part of history

// Adds each record that was found, matches the search and hasn't been seen to the end of the log.
// Returns those that it holds back as likely copies instead, by their ids.
internal fn History.log_new_matches(
  edit self,
  search: Search,
  results: Results,
  now: Moment,
) -> Map<Mark, LikelyCopy> {
  proved require @has_followed(results)
  spec before = old @reports.size

  claim @reports.size >= before and @reports[..before] == old @reports and @remembers_all(old self)
  claim every at in before..@reports.size { satisfies(@reports[at].record, search) }
  claim every at in before..@reports.size { not (old self).recognizes(@reports[at].record) }
  claim every at in before..@reports.size { results.has_found(@reports[at].record) }
  claim every at in before..@reports.size { is_fresh(@reports[at], search, now) }
  claim is_all_new(@reports, before) and @tells_apart(before)
  claim @unsent == old @unsent and @revision == old @revision
  claim if @reports.size == before { identical(self, old self) }
  claim @has_only_learned_from(results, old self, now) and @keeps_traces(old self)
  claim @has_followed(results)
  claim @likely_copies == old @likely_copies
    and @extends(old self)
    and @only_repeats_from(before, old self)
  claim every at in before..@reports.size { @has_fair_copy_note(at, search) }
  claim @has_guessed_fairly(result, search, results)
  claim @has_judged_all(result, search, results)
  claim @has_repeats_in_order(old @repeats.size) and @has_followed_in_order(results, before)

  variants = Variants(search.variants)
  released = Set.of(@released.map(id_mark))
  var originals = Originals(), guesses = Map<Mark, LikelyCopy>()
  order = @new_results(search, results)
  for count, at in order {
    invariant @reports.size >= before
      and @reports[..before] == old @reports
      and @remembers_all(old self)
    invariant every added in before..@reports.size {
      not (old self).seen.has_id(id_mark(@reports[added].record))
        and results.has_found(@reports[added].record)
    }

    invariant @has_followed(results) and @tells_apart(before)
    invariant every done in order[..count] {
      if satisfies(results.sightings[done].record, search) {
        @seen.has_id(results.sightings[done].id)
          or @has_guessed(results.sightings[done], guesses, search)
      }
    }

    invariant originals.is_from(@reports, @repeats)
      and @has_guessed_fairly(guesses, search, results)
    invariant every added in before..@reports.size { @has_fair_copy_note(added, search) }

    give_way()
    sighting = results.sightings[at]

    // Each result that matches a report has been followed, so its id is known.
    if @seen.has_id(sighting.id) { continue }
    reasons = search.reasons_with(sighting.record, variants) else continue

    var entry = Report { record: sighting.record, at: now, reasons }
    if search.holds_back_copies and not released.has(sighting.id) {
      originals.catch_up(@reports, @repeats, variants)
      wording = Wording(sighting.record)
      if originals.first_original(wording, @seen, variants) is some(report) {
        prove @is_likely_copy(sighting.record, report, search)
        _ = guesses.get_or_insert(sighting.id, LikelyCopy {
          record: sighting.record,
          at: now,
          report,
        })

        continue
      }

      if originals.first_vaguer(wording, released, variants) is some(earlier) {
        entry.fuller_copy_of = @reports[earlier].record
      }
    }

    spec unreported = self
    @report_match(sighting, entry, results, now)
    proof copies_stay(unreported, self, search)
    proof order_stays(unreported, self, results, before, old @repeats.size)
  }

  guesses
}

// Returns the positions of the records that were found with a new id, in the order that they're
// taken. Only this is sorted, and not the results, since repeats are learned in the answers' order.
fn History.new_results(self, search: Search, results: Results) -> List<Size> {
  claim every at in result { at < results.found_count }
  claim every at in 0..results.found_count {
    @seen.has_id(results.sightings[at].id) or result.has(at)
  }

  var order = List<Size>()
  for at, sighting in results.sightings[..results.found_count] {
    give_way()
    if not @seen.has_id(sighting.id) { order.push(at) }
  }

  if search.holds_back_copies {
    order.sort_by(at => {
      give_way()
      vagueness(results.sightings[at].record)
    })
  }

  order
}

// Logs a new match, and makes a repeat of each result that it leads to.
fn History.report_match(
  edit self,
  sighting: Sighting,
  take entry: Report,
  results: Results,
  now: Moment,
) {
  proved require @has_followed(results), not @seen.has_id(sighting.id)
  proved require results.sightings.has(sighting), entry.record == sighting.record
  spec before = old @reports.size

  claim @reports == old @reports + [old entry]
  claim @seen.report_with_id(sighting.id) == before and @remembers_all(old self)
  claim @likely_copies == old @likely_copies
    and @extends(old self)
    and @only_repeats_from(before, old self)
  claim every earlier in 0..before { @seen.agrees_on(earlier, old @seen) }
  claim @owns_repeats_from(old @repeats.size)
  claim @has_only_learned_from(results, old self, now) and @keeps_traces(old self)
  claim @has_followed(results) and @unsent == old @unsent and @revision == old @revision

  report = @reports.size
  learned = @add_report(sighting, entry)
  var pending = Heap<Size>()
  queue(edit pending, @seen.newly_matching(report, sighting, learned, results))
  prove @remembers_all(old self)
  @follow_id(sighting.id, report, edit pending, results, now)
  prove @remembers_all(old self)
  prove every earlier in 0..before {
    @seen.agrees_on(earlier, old @seen) and @is_settled(earlier, results)
  }

  @follow(edit pending, results, now)
}

fn History.add_report(edit self, sighting: Sighting, take entry: Report) -> Learned {
  proved require not @seen.has_id(sighting.id), entry.record == sighting.record

  claim @reports == old @reports + [old entry]
  claim @repeats == old @repeats and @keeps_traces(old self)
  claim @seen.has_added(sighting, old @reports.size, old @seen) and result.details

  learned = @seen.add(sighting, @reports.size)
  @reports.push(entry)
  learned
}

// Drops the unsent records that a report now accounts for.
internal fn History.tidy_unsent(edit self) {
  claim identical(self, History { ..old self, unsent: @unsent })
  claim every sighting in @unsent { (old @unsent).has(sighting) }
  claim every sighting in old @unsent { @seen.has_id(sighting.id) or @unsent.has(sighting) }

  @unsent = @unsent.filter(sighting => {
    give_way()
    not @seen.has_id(sighting.id)
  })
}
