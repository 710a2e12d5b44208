// Follows reported records through their corrections, which become repeats.

part of history

// Learns the new ids, spellings and years of reported records. It looks at results that fail the
// filters too, since a later correction may bring one of those back into the search.
//
// Call this before `log_new_matches`. Otherwise a corrected copy that comes ahead of the record
// that it corrects would look new.
internal fn History.follow_corrections(edit self, results: Results, now: Moment) {
  claim @only_adds_repeats(results, old self, now) and @has_followed(results)

  // Ids come first, since a year that one brings may tell its report from a namesake.
  var pending = Heap<Size>()
  for at, sighting in results.sightings {
    invariant @only_adds_repeats(results, old self, now)
    invariant every id: Mark { @seen.report_with_id(id) == (old @seen).report_with_id(id) }
    invariant every k, done in results.sightings[..at] {
      if @seen.has_id(done.id) { @has_learned(done) } else { pending.items().has(k) }
    }

    give_way()
    if @seen.report_with_id(sighting.id) is some(report) {
      _ = @add_repeat(sighting, report, now)
    } else {
      pending.push(at, is_earlier)
    }
  }

  @follow(edit pending, results, now)
}

// Makes a repeat of each pending result that matches a report, and of each that this leads to. The
// earliest goes first, since a report with no year of birth takes the first that it's offered.
fn History.follow(edit self, edit pending: Heap<Size>, results: Results, now: Moment) {
  proved require @has_followed_ids(results), @has_queued(results, pending)

  claim @only_adds_repeats(results, old self, now) and @has_followed(results)
  claim every report in 0..@reports.size {
    if (old self).is_settled(report, results) { @seen.agrees_on(report, old @seen) }
  }

  claim every repeat in @repeats[old @repeats.size..] {
    not (old self).is_settled(repeat.report, results)
  }

  while pending.pop(is_earlier) is some(at) {
    invariant @only_adds_repeats(results, old self, now)
    invariant @has_followed_ids(results) and @has_queued(results, pending)

    // A report that no result was waiting for learns nothing.
    invariant every report in 0..@reports.size {
      if (old self).is_settled(report, results) { @seen.agrees_on(report, old @seen) }
    }

    give_way()
    sighting = results.sightings[at]
    if @seen.has_id(sighting.id) { continue }
    report = @seen.first_match(sighting.details, sighting.record.birth_year) else continue
    prove not (old self).is_settled(report, results)

    @learn(sighting, report, edit pending, results, now)
    @follow_id(sighting.id, report, edit pending, results, now)
  }
}

// Learns from every result with an id that has just been given to `report`.
fn History.follow_id(
  edit self,
  id: Mark,
  report: Size,
  edit pending: Heap<Size>,
  results: Results,
  now: Moment,
) {
  proved require id is :id(_, _), @seen.report_with_id(id) == report, @has_queued(results, pending)
  proved require every sighting in results.sightings {
    if sighting.id != id and @seen.has_id(sighting.id) { @has_learned(sighting) }
  }

  claim @only_adds_repeats(results, old self, now) and @has_queued(results, pending)
  claim every other in 0..@reports.size { other == report or @seen.agrees_on(other, old @seen) }
  claim @has_followed_ids(results) and @only_repeats(report, old self)

  for count, at in results.positions[id] {
    invariant @only_adds_repeats(results, old self, now) and @has_queued(results, pending)
    invariant @only_repeats(report, old self)
    invariant every other in 0..@reports.size {
      other == report or @seen.agrees_on(other, old @seen)
    }

    invariant every other: Mark {
      @seen.report_with_id(other) == (old @seen).report_with_id(other)
    }

    invariant every done in results.positions[id][..count] { @has_learned(results.sightings[done]) }

    give_way()
    @learn(results.sightings[at], report, edit pending, results, now)
  }
}

// Adds a repeat, and queues the results that it may lead to.
fn History.learn(
  edit self,
  sighting: Sighting,
  report: Size,
  edit pending: Heap<Size>,
  results: Results,
  now: Moment,
) {
  proved require @can_repeat(sighting, report), results.has(sighting.record)

  claim @only_adds_repeats(results, old self, now)
  claim @keeps_queued(results, pending, old self, old pending) and @only_repeats(report, old self)
  claim @seen.has_added(sighting, report, old @seen)

  learned = @add_repeat(sighting, report, now)
  queue(edit pending, @seen.newly_matching(report, sighting, learned, results))
}

// Adds the sighting as a repeat of `report`, unless it has nothing that's new to that report.
fn History.add_repeat(edit self, sighting: Sighting, report: Size, now: Moment) -> Learned {
  proved require @can_repeat(sighting, report)

  claim @reports == old @reports and @keeps_traces(old self)
  claim @seen.has_added(sighting, report, old @seen)
  claim result == (old @seen).news_in(sighting, report)
  claim @repeats == old @repeats
    or (@repeats.size == old @repeats.size + 1
      and @repeats[..old @repeats.size] == old @repeats
      and @repeats[old @repeats.size].record == sighting.record
      and @repeats[old @repeats.size].report == report
      and @repeats[old @repeats.size].at == now)

  learned = @seen.add(sighting, report)
  if learned.id or learned.details or learned.year {
    recognized_by: Recognition = if learned.id { :same_details } else { :same_id }
    @repeats.push(Repeat { record: sighting.record, at: now, report, recognized_by })
  }

  learned
}

fn queue(edit pending: Heap<Size>, positions: [Size]) {
  claim every at in (old pending).items() + positions { pending.items().has(at) }

  for at in positions { pending.push(at, is_earlier) }
}

fn is_earlier(at: Size, other: Size) -> Bool { at < other }
