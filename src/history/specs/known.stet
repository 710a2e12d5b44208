// Terms for what a history knows of a record.

part of history

// The record's id is known, and its details and any year of birth are known for that report.
spec fn holds(seen: Seen, report: Int, record: Record) -> Bool {
  seen.has_id(id_mark(record)) and seen.holds(report, details_mark(record), record.birth_year)
}

spec fn is_explained(seen: Seen, reports: [Report], repeats: [Repeat]) -> Bool {
  (every id: Mark {
    if seen.report_with_id(id) is some(report) { belongs_to(id, report, reports, repeats) }
  })
    and every report in 0..seen.size() {
      (every details: Mark {
        if seen.has_details(report, details) { belongs_to(details, report, reports, repeats) }
      })
        and every year: Year {
          if seen.has_year(report, year) { is_year_of(year, report, reports, repeats) }
        }
    }
}

// The mark is one of that report's, or of one of its repeats.
spec fn belongs_to(mark: Mark, report: Int, reports: [Report], repeats: [Repeat]) -> Bool {
  0 <= report < reports.size
    and (has_mark(reports[report].record, mark)
      or any repeat in repeats { repeat.report == report and has_mark(repeat.record, mark) })
}

spec fn is_year_of(year: Year, report: Int, reports: [Report], repeats: [Repeat]) -> Bool {
  0 <= report < reports.size
    and (reports[report].record.birth_year == year
      or any repeat in repeats { repeat.report == report and repeat.record.birth_year == year })
}

// The report has the record's details. And the record has no year of birth, or none is known for
// the report, or it's within one of a known year.
spec fn fits(record: Record, report: Int, reports: [Report], repeats: [Repeat]) -> Bool {
  belongs_to(details_mark(record), report, reports, repeats)
    and if record.birth_year is some(year) {
      (every known: Year { not is_year_of(known, report, reports, repeats) }) or any known: Year {
        is_year_of(known, report, reports, repeats) and are_close(year, known)
      }
    }
}

// This is `has_seen`, for claims that can't suppose that it returns.
internal spec fn History.recognizes(self, record: Record) -> Bool {
  opaque
  @seen.has_id(id_mark(record)) or any report in 0..@reports.size {
    @seen.matches(report, details_mark(record), record.birth_year)
  }
}

// The record is seen whatever is learned later. One with a year of birth that only fits a report
// with none isn't, since that report may turn out to be a namesake's.
internal spec fn History.is_surely_seen(self, record: Record) -> Bool {
  @seen.has_id(id_mark(record)) or any report in 0..@reports.size {
    @seen.has_details(report, details_mark(record))
      and if record.birth_year is some(year) {
        any known: Year { @seen.has_year(report, known) and are_close(year, known) }
      }
  }
}

internal spec fn History.has_id_of(self, sighting: Sighting) -> Bool { @seen.has_id(sighting.id) }

internal spec fn History.knows_id_of(self, record: Record) -> Bool { @seen.has_id(id_mark(record)) }

// A report or a repeat has the mark.
spec fn History.has_report_or_repeat_with(self, mark: Mark) -> Bool {
  (any report in @reports { has_mark(report.record, mark) })
    or any repeat in @repeats { has_mark(repeat.record, mark) }
}

// The record's details and year of birth are known for the report that its id belongs to.
internal spec fn History.knows_all_of(self, record: Record) -> Bool {
  @seen.report_with_id(id_mark(record)) is some(report) and holds(@seen, report, record)
}

spec fn History.has_learned(self, sighting: Sighting) -> Bool {
  @seen.report_with_id(sighting.id) is some(report)
    and @seen.holds(report, sighting.details, sighting.record.birth_year)
}

// Later runs will know that the record's id, its details and its year of birth go together.
internal spec fn History.remembers_tie(self, record: Record) -> Bool {
  @knows_all_of(record)
    or has_tie(@unsent, id_mark(record), details_mark(record), record.birth_year)
}

spec fn has_tie(sightings: [Sighting], id: Mark, details: Mark, born: Year?) -> Bool {
  any sighting in sightings {
    sighting.id == id and sighting.details == details and sighting.record.birth_year == born
  }
}
