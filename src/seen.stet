// The seen set: the ids, details and years of birth that are known for each report.

import time { Year }
import ./marks { Mark, Results, Sighting }
import ./pacing { copy_list, give_way }

// A report is named by its position in the log.
pub type Seen {
  by_id: Map<Mark, Size> = Map(),
  by_details: Map<Mark, List<Size>> = Map(),  // Namesakes share details, and are kept in order.
  people: List<Person> = [],
}
  claim every _, report in @by_id { report < @people.size }
  claim every _, reports in @by_details { is_rising(reports) }
  claim every details, reports in @by_details {
    every report in reports {
      report < @people.size and @people[report].details.has(details)
    }
  }

  claim every report, person in @people {
    every details in person.details {
      @by_details.get(details) is some(found) and found.has(report)
    }
  }

// What a report and its repeats say of one person.
data Person { details: List<Mark> = [], years: List<Year> = [] }

// Which parts of a record were new to its report.
pub data Learned { id: Bool, details: Bool, year: Bool }

spec fn is_rising(reports: [Size]) -> Bool {
  every later in 0..reports.size {
    every at in 0..later { reports[at] < reports[later] }
  }
}

// A year of birth that's worked out from an age can be off by one.
pub fn are_close(year: Year, other: Year) -> Bool {
  claim result == (year - 1 <= other <= year + 1)

  (year - other).abs() <= 1
}

pub fn Seen.new() -> Seen { Seen {} }

pub fn Seen.paced_copy(self) -> Seen {
  claim identical(result, self)

  // Each map is copied whole, since one that's built again can't be proved to be identical.
  by_id = copy @by_id
  give_way()
  by_details = copy @by_details
  Seen { by_id, by_details, people: copy_list(@people) }
}

pub spec fn Seen.size(self) -> Int { @people.size }

pub spec fn Seen.has_details(self, report: Int, details: Mark) -> Bool {
  0 <= report < @people.size and @people[report].details.has(details)
}

pub spec fn Seen.has_year(self, report: Int, year: Year) -> Bool {
  0 <= report < @people.size and @people[report].years.has(year)
}

// A record with these details and this year of birth could be a repeat of the report.
pub spec fn Seen.matches(self, report: Int, details: Mark, born: Year?) -> Bool {
  @has_details(report, details)
    and if born is some(year) {
      (every known: Year { not @has_year(report, known) })
        or any known: Year { @has_year(report, known) and are_close(year, known) }
    }
}

// The details and any year of birth are known for the report.
pub spec fn Seen.holds(self, report: Int, details: Mark, born: Year?) -> Bool {
  @has_details(report, details) and if born is some(year) { @has_year(report, year) }
}

pub spec fn Seen.remembers_all(self, earlier: Seen) -> Bool {
  @size() >= earlier.size()
    and (every id: Mark {
      if earlier.has_id(id) { @report_with_id(id) == earlier.report_with_id(id) }
    })
    and every report in 0..earlier.size() {
      (every details: Mark {
        if earlier.has_details(report, details) { @has_details(report, details) }
      })
        and every year: Year {
          if earlier.has_year(report, year) { @has_year(report, year) }
        }
    }
}

// This is what `later` knows of its first reports, and nothing else.
pub spec fn Seen.is_start_of(self, later: Seen) -> Bool {
  later.remembers_all(self)
    and (every id: Mark {
      if id is :id(_, _) and later.report_with_id(id) is some(report) and report < @size() {
        @has_id(id)
      }
    })
    and every report in 0..@size() {
      (every details: Mark {
        if details is :details(_) and later.has_details(report, details) {
          @has_details(report, details)
        }
      })
        and every year: Year {
          if later.has_year(report, year) { @has_year(report, year) }
        }
    }
}

pub spec fn Seen.agrees_on(self, report: Int, other: Seen) -> Bool {
  0 <= report < min(@people.size, other.people.size) and @people[report] == other.people[report]
}

pub fn Seen.has_id(self, id: Mark) -> Bool { @by_id.has(id) }

pub fn Seen.report_with_id(self, id: Mark) -> Size? { @by_id.get(id) }

// Returns the first report that has the details and that the year fits.
pub fn Seen.first_match(self, details: Mark, born: Year?) -> Size? {
  claim if result is some(report) { @matches(report, details, born) }
  claim every report in 0..(result else @size()) { not @matches(report, details, born) }

  for report in try @by_details.get(details) {
    if @fits(report, born) { return report }
  }

  none
}

fn Seen.fits(self, report: Size, born: Year?) -> Bool {
  proved require report < @size()

  claim every details: Mark {
    @matches(report, details, born) == (@has_details(report, details) and result)
  }

  year = born else return true
  years = @people[report].years
  years.is_empty() or years.any(known => are_close(year, known))
}

pub fn Seen.has_close_year(self, report: Size, year: Year) -> Bool {
  claim result == any known: Year { @has_year(report, known) and are_close(year, known) }

  @people[report].years.any(known => are_close(year, known))
}

// This is `earlier` with the sighting added to `report`, and nothing else.
pub spec fn Seen.has_added(self, sighting: Sighting, report: Int, earlier: Seen) -> Bool {
  @size() == max(earlier.size(), report + 1)
    and (every other in 0..earlier.size() { other == report or @agrees_on(other, earlier) })
    and @report_with_id(sighting.id) == (earlier.report_with_id(sighting.id) else report)
    and (every id: Mark {
      id == sighting.id or @report_with_id(id) == earlier.report_with_id(id)
    })
    and (every details: Mark {
      @has_details(report, details)
        == (earlier.has_details(report, details) or details == sighting.details)
    })
    and every year: Year {
      @has_year(report, year)
        == (earlier.has_year(report, year) or sighting.record.birth_year == year)
    }
}

pub spec fn Seen.news_in(self, sighting: Sighting, report: Int) -> Learned {
  Learned {
    id: not @has_id(sighting.id),
    details: not @has_details(report, sighting.details),
    year: sighting.record.birth_year is some(year) and not @has_year(report, year),
  }
}

// Notes that a record belongs to `report`, which is either a known one or the next.
pub fn Seen.add(edit self, sighting: Sighting, report: Size) -> Learned {
  proved require report <= @size()

  claim @has_added(sighting, report, old self) and @remembers_all(old self)
  claim result == (old self).news_in(sighting, report)

  if report == @people.size { @people.push(Person {}) }
  var learned = Learned { id: not @by_id.has(sighting.id), details: false, year: false }
  if learned.id { @by_id[sighting.id] = report }

  edit namesakes = @by_details.get_or_insert(sighting.details, [])
  at = namesakes.partition_point(other => other < report)
  if at == namesakes.size or namesakes[at] != report {
    namesakes.insert(at, report)
    @people[report].details.push(sighting.details)
    learned.details = true
  }

  if sighting.record.birth_year is some(year) and not @people[report].years.has(year) {
    @people[report].years.push(year)
    learned.year = true
  }

  learned
}

// Returns the positions of the results with a new id that may match `report` because of what it
// has just learned from `sighting`. Looking at no others keeps a long chain from taking quadratic
// time.
pub fn Seen.newly_matching(
  self,
  report: Size,
  sighting: Sighting,
  learned: Learned,
  results: Results,
) -> List<Size> {
  proved require report < @size()

  claim every at, other in results.sightings {
    if not @has_id(other.id) and @matches(report, other.details, other.record.birth_year) {
      (if learned.details and other.details == sighting.details { result.has(at) })
        and if learned.year and have_close_years(sighting, other) { result.has(at) }
    }
  }

  var found = List<Size>()
  person = @people[report]
  if learned.details {
    found = @unseen_with(sighting.details, results, other => @fits(report, other.record.birth_year))
  }

  if not learned.year { return found }
  spec with_details = found
  for details in person.details {
    invariant every at in with_details { found.has(at) }

    found.append(@unseen_with(details, results, other => have_close_years(sighting, other)))
  }

  found
}

// Returns the positions of the wanted results that have the details and a new id.
fn Seen.unseen_with(
  self,
  details: Mark,
  results: Results,
  is_wanted: pure fn(Sighting) -> Bool,
) -> List<Size> {
  claim every at, other in results.sightings {
    if other.details == details and is_wanted(other) and not @has_id(other.id) { result.has(at) }
  }

  positions = results.positions.get(details) else return []
  var found = List<Size>()
  for count, at in positions {
    invariant every done in positions[..count] {
      if is_wanted(results.sightings[done]) and not @has_id(results.sightings[done].id) {
        found.has(done)
      }
    }

    other = results.sightings[at]
    if is_wanted(other) and not @has_id(other.id) { found.push(at) }
  }

  found
}

pub fn have_close_years(a: Sighting, b: Sighting) -> Bool {
  a.record.birth_year is some(year)
    and b.record.birth_year is some(other)
    and are_close(year, other)
}
