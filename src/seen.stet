// The seen set: the ids, details and years of birth that are known for each report.

import time { Year }
import ./marks { Mark, Results, Sighting }

// A report is named by its position in the log.
pub type Seen {
  by_id: Map<Mark, Size> = Map(),
  by_details: Map<Mark, List<Size>> = Map(),  // Namesakes share details, and are listed in order.
  people: List<Person> = [],
}
  claim every _, report in @by_id { report < @people.size }
  claim every _, reports in @by_details { is_rising(reports) }
  claim every details, reports in @by_details {
    every report in reports {
      report < @people.size and @people[report].details.has(details)
    }
  }

  claim every report, person in @people {
    every details in person.details {
      @by_details.get(details) is some(found) and found.has(report)
    }
  }

// What a report and its repeats say of one person.
data Person { details: List<Mark> = [], years: List<Year> = [] }

// Which parts of a record were new to its report.
pub data Learned { id: Bool, details: Bool, year: Bool }

spec fn is_rising(reports: [Size]) -> Bool {
  every later in 0..reports.size {
    every at in 0..later { reports[at] < reports[later] }
  }
}

// A year of birth that's worked out from an age can be off by one.
pub fn are_close(year: Year, other: Year) -> Bool {
  claim result == (year - 1 <= other <= year + 1)

  (year - other).abs() <= 1
}

pub fn Seen.new() -> Seen { Seen {} }

pub spec fn Seen.size(self) -> Int { @people.size }

pub spec fn Seen.has_details(self, report: Int, details: Mark) -> Bool {
  0 <= report < @people.size and @people[report].details.has(details)
}

pub spec fn Seen.has_year(self, report: Int, year: Year) -> Bool {
  0 <= report < @people.size and @people[report].years.has(year)
}

// A record with these details and this year of birth could be a repeat of the report.
pub spec fn Seen.matches(self, report: Int, details: Mark, born: Year?) -> Bool {
  @has_details(report, details)
    and if born is some(year) {
      @people[report].years.is_empty()
        or any known in @people[report].years { are_close(year, known) }
    }
}

pub spec fn Seen.remembers_all(self, earlier: Seen) -> Bool {
  @people.size >= earlier.people.size
    and (every id, report in earlier.by_id { @by_id.get(id) == report })
    and every report, person in earlier.people {
      (every details in person.details { @people[report].details.has(details) })
        and every year in person.years { @people[report].years.has(year) }
    }
}

pub spec fn Seen.agrees_on(self, report: Int, other: Seen) -> Bool {
  0 <= report < min(@people.size, other.people.size) and @people[report] == other.people[report]
}

pub fn Seen.has_id(self, id: Mark) -> Bool { @by_id.has(id) }

pub fn Seen.report_with_id(self, id: Mark) -> Size? { @by_id.get(id) }

// Returns the first report that has the details and that the year fits.
pub fn Seen.first_match(self, details: Mark, born: Year?) -> Size? {
  claim if result is some(report) { @matches(report, details, born) }
  claim every report in 0..(result else @size()) { not @matches(report, details, born) }

  for report in try @by_details.get(details) {
    if @people[report].fits(born) { return report }
  }

  none
}

fn Person.fits(self, born: Year?) -> Bool {
  year = born else return true
  @years.is_empty() or @years.any(known => are_close(year, known))
}

// This is `earlier` with the sighting added to `report`, and nothing else.
pub spec fn Seen.has_added(self, sighting: Sighting, report: Int, earlier: Seen) -> Bool {
  @size() == max(earlier.size(), report + 1)
    and (every other in 0..earlier.size() { other == report or @agrees_on(other, earlier) })
    and @report_with_id(sighting.id) == (earlier.report_with_id(sighting.id) else report)
    and (every id: Mark {
      id == sighting.id or @report_with_id(id) == earlier.report_with_id(id)
    })
    and (every details: Mark {
      @has_details(report, details)
        == (earlier.has_details(report, details) or details == sighting.details)
    })
    and every year: Year {
      @has_year(report, year)
        == (earlier.has_year(report, year) or sighting.record.birth_year == year)
    }
}

pub spec fn Seen.news_in(self, sighting: Sighting, report: Int) -> Learned {
  Learned {
    id: not @has_id(sighting.id),
    details: not @has_details(report, sighting.details),
    year: sighting.record.birth_year is some(year) and not @has_year(report, year),
  }
}

// Notes that a record belongs to `report`, which is either a known one or the next.
pub fn Seen.add(edit self, sighting: Sighting, report: Size) -> Learned {
  proved require report <= @size()

  claim @has_added(sighting, report, old self) and @remembers_all(old self)
  claim result == (old self).news_in(sighting, report)

  if report == @people.size { @people.push(Person {}) }
  var learned = Learned { id: not @by_id.has(sighting.id), details: false, year: false }
  if learned.id { @by_id[sighting.id] = report }

  edit namesakes = @by_details.get_or_insert(sighting.details, [])
  at = namesakes.partition_point(other => other < report)
  if at == namesakes.size or namesakes[at] != report {
    namesakes.insert(at, report)
    @people[report].details.push(sighting.details)
    learned.details = true
  }

  if sighting.record.birth_year is some(year) and not @people[report].years.has(year) {
    @people[report].years.push(year)
    learned.year = true
  }

  learned
}

// Returns the positions of the results with a new id that may match `report` because of what it
// has just learned from `sighting`. Looking at no others keeps a long chain from taking quadratic
// time.
pub fn Seen.newly_matching(
  self,
  report: Size,
  sighting: Sighting,
  learned: Learned,
  results: Results,
) -> List<Size> {
  proved require report < @size()

  claim every at, other in results.sightings {
    if not @has_id(other.id) and @matches(report, other.details, other.record.birth_year) {
      (if learned.details and other.details == sighting.details { result.has(at) })
        and if learned.year and have_close_years(sighting, other) { result.has(at) }
    }
  }

  var found = List<Size>()
  person = @people[report]
  if learned.details and results.positions.get(sighting.details) is some(positions) {
    for at in positions {
      other = results.sightings[at]
      if person.fits(other.record.birth_year) and not @has_id(other.id) { found.push(at) }
    }
  }

  if not learned.year { return found }
  for details in person.details {
    for at in results.positions.get(details) else continue {
      other = results.sightings[at]
      if have_close_years(sighting, other) and not @has_id(other.id) { found.push(at) }
    }
  }

  found
}

pub fn have_close_years(a: Sighting, b: Sighting) -> Bool {
  a.record.birth_year is some(year)
    and b.record.birth_year is some(other)
    and are_close(year, other)
}
