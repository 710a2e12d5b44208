// Terms and lemmas for what may be listed as a likely copy.

part of history

// The record says no more than is known for the report, by itself or by its repeats.
spec fn says_no_more(
  record: Record,
  report: Int,
  reports: [Report],
  repeats: [Repeat],
  search: Search,
) -> Bool {
  opaque
  0 <= report < reports.size
    and (agrees(record, reports[report].record, search) or any repeat in repeats {
      repeat.report == report and agrees(record, repeat.record, search)
    })
    and if record.birth_year is some(year) {
      any known: Year {
        is_year_of(known, report, reports, repeats) and are_close(year, known)
      }
    }
}

// The search asks for guesses, and the user hasn't released the record.
internal spec fn History.may_guess_at(self, record: Record, search: Search) -> Bool {
  search.holds_back_copies and every freed in @released { id_mark(freed) != id_mark(record) }
}

internal spec fn History.is_likely_copy(self, record: Record, report: Int, search: Search) -> Bool {
  @may_guess_at(record, search) and says_no_more(record, report, @reports, @repeats, search)
}

internal spec fn History.lists_copy(self, id: Mark) -> Bool {
  any held in @likely_copies { id_mark(held.record) == id }
}

// The record's id is listed, and this form of it is a likely copy too.
internal spec fn History.holds_back(self, record: Record, search: Search) -> Bool {
  @lists_copy(id_mark(record))
    and any report in 0..@reports.size { @is_likely_copy(record, report, search) }
}

// Each guess is a match that was found, is filed under its id, and is a likely copy of its report.
internal spec fn History.has_guessed_fairly(
  self,
  guesses: Map<Mark, LikelyCopy>,
  search: Search,
  results: Results,
) -> Bool {
  every id, guess in guesses {
    id == id_mark(guess.record)
      and guess.report < @reports.size
      and results.has_found(guess.record)
      and satisfies(guess.record, search)
      and @is_likely_copy(guess.record, guess.report, search)
  }
}

spec fn History.has_judged_all(
  self,
  guesses: Map<Mark, LikelyCopy>,
  search: Search,
  results: Results,
) -> Bool {
  every sighting in results.sightings[..results.found_count] {
    if satisfies(sighting.record, search) {
      @knows_all_of(sighting.record) or @has_guessed(sighting, guesses, search)
    }
  }
}

spec fn History.has_guessed(
  self,
  sighting: Sighting,
  guesses: Map<Mark, LikelyCopy>,
  search: Search,
) -> Bool {
  guesses.has(sighting.id)
    and any report in 0..@reports.size { @is_likely_copy(sighting.record, report, search) }
}

// Each guess about this log is listed unless its id is known, and nothing else has been added.
spec fn History.lists_guesses(self, guesses: Map<Mark, LikelyCopy>, listed: [LikelyCopy]) -> Bool {
  (every id, guess in guesses {
    guess.report >= @reports.size or @seen.has_id(id) or @lists_copy(id)
  })
    and every held in @likely_copies {
      listed.has(held)
        or (guesses.get(id_mark(held.record)) is some(guess)
          and guess.record == held.record
          and guess.report == held.report)
    }
}

// A copy has left the list just if its id has become that of a report or a repeat.
internal spec fn History.has_dropped_known_copies(self, start: History) -> Bool {
  (every held in @likely_copies { not @knows_id_of(held.record) })
    and every held in start.likely_copies {
      @knows_id_of(held.record) or @lists_copy(id_mark(held.record))
    }
}

internal proof fn copies_stay(earlier: History, later: History, search: Search) {
  require later.extends(earlier)

  claim every record: Record, report: Int {
    if earlier.is_likely_copy(record, report, search) {
      later.is_likely_copy(record, report, search)
    }
  }
}

// A guess about an earlier report doesn't rest on anything that's withdrawn with a notice.
proof fn copies_outlast_withdrawal(earlier: History, later: History, search: Search) {
  require later.extends(earlier), later.only_repeats_from(earlier.reports.size, earlier)

  claim every record: Record, report: Int {
    if report < earlier.reports.size and later.is_likely_copy(record, report, search) {
      earlier.is_likely_copy(record, report, search)
    }
  }
}

// Listing the guesses that `judged` made only adds matches that were found and are likely copies.
internal proof fn listing_is_fair(
  history: History,
  judged: History,
  guesses: Map<Mark, LikelyCopy>,
  search: Search,
  results: Results,
) {
  require judged.has_guessed_fairly(guesses, search, results),
    history.lists_guesses(guesses, judged.likely_copies)
  require judged.extends(history), judged.only_repeats_from(history.reports.size, history)

  claim every held in history.likely_copies {
    judged.likely_copies.has(held)
      or (results.has_found(held.record)
        and satisfies(held.record, search)
        and history.is_likely_copy(held.record, held.report, search))
  }

  copies_outlast_withdrawal(history, judged, search)
}

internal proof fn matches_are_held(
  history: History,
  judged: History,
  guesses: Map<Mark, LikelyCopy>,
  search: Search,
  results: Results,
) {
  require judged.has_guessed_fairly(guesses, search, results),
    history.lists_guesses(guesses, judged.likely_copies)
  require judged.has_judged_all(guesses, search, results), judged.has_followed(results)
  require history.extends(judged), identical(history.seen, judged.seen)

  claim every record: Record {
    if results.has_found(record) and satisfies(record, search) {
      history.knows_all_of(record) or history.holds_back(record, search)
    }
  }

  copies_stay(judged, history, search)
}
