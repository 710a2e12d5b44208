// Guesses whether a record is a copy of another that an archive has worded differently.

import time { Year }
import ./entries { Repeat, Report }
import ./marks { Mark, id_mark }
import ./names { name_key }
import ./pacing { give_way }
import ./records { Date, Event, Record }
import ./searches { Keys, Search, given_name_keys, is_among, place_keys }
import ./seen { Seen, are_close }
import ./variants { Variants }

// The record says no more than the original, leaving aside their years of birth.
internal spec fn agrees(record: Record, original: Record, search: Search) -> Bool {
  opaque
  agrees_given(record, original, Variants(search.variants))
}

spec fn agrees_given(record: Record, original: Record, variants: Variants) -> Bool {
  opaque
  record.event == original.event
    and not name_key(record.given_names).is_empty()
    and (name_key(full_name(record)) == name_key(full_name(original))
      or are_all_alike(name_parts(record), name_parts(original), variants))
    and record.date is some(date)
    and original.date is some(exact)
    and (date == exact
      or date == Date { year: exact.year, month: exact.month }
      or date == Date { year: exact.year })
    and is_among(place_keys(original), record.place, variants)
}

spec fn are_all_alike(keys: [Text], others: [Text], variants: Variants) -> Bool {
  keys.size == others.size
    and every at, key in keys { key == others[at] or variants.group_of(key).has(others[at]) }
}

// A record with the keys by which it's compared, so that they're only worked out once.
internal type Wording {
  pub readonly record: Record,
  has_given_name: Bool,
  full_name: Text,
  names: List<Text>,
  place: Text,
  places: Keys,
}
  claim @has_given_name == not name_key(@record.given_names).is_empty()
  claim @full_name == name_key(full_name(@record)) and @names == name_parts(@record)
  claim @place == name_key(@record.place) and @places == place_keys(@record)

internal fn Wording.new(record: Record) -> Wording {
  Wording {
    record,
    has_given_name: not name_key(record.given_names).is_empty(),
    full_name: name_key(full_name(record)),
    names: name_parts(record),
    place: name_key(record.place),
    places: place_keys(record),
  }
}

fn full_name(record: Record) -> Text { "{record.given_names} {record.surname}" }

// Returns the keys of the surname and then of each given name. "Wm." is one name, and not two.
fn name_parts(record: Record) -> List<Text> {
  [name_key(record.surname)] + given_name_keys(record).parts.filter(key => not key.is_empty())
}

fn Wording.agrees_with(self, original: Wording, variants: Variants) -> Bool {
  claim result == agrees_given(@record, original.record, variants)

  date = @record.date else return false
  exact = original.record.date else return false
  @record.event == original.record.event
    and @has_given_name
    and is_part_of(date, exact)
    and original.places.has(@place, variants)
    and (@full_name == original.full_name or @has_names_like(original, variants))
}

// The date is the exact one, or just its month or its year.
fn is_part_of(date: Date, exact: Date) -> Bool {
  date.year == exact.year
    and (date.month is none or date.month == exact.month)
    and (date.day is none or date.day == exact.day)
}

fn Wording.has_names_like(self, other: Wording, variants: Variants) -> Bool {
  claim result == are_all_alike(@names, other.names, variants)

  if @names.size != other.names.size { return false }
  for at, key in @names {
    if key != other.names[at] and not variants.of(key).has(other.names[at]) { return false }
  }

  true
}

// Sorts a record before those that say less.
internal fn vagueness(record: Record) -> (Int, Int, Bool) {
  date_gaps = match record.date {
    none => 3
    some(date) => if date.month is none { 2 } else if date.day is none { 1 } else { 0 }
  }

  place_parts = place_keys(record).parts.count(key => not key.is_empty())
  (date_gaps, -place_parts, record.birth_year is none)
}

// The records of a history's reports and repeats, filed so that a match is only compared with those
// that have its event, its year and a name like its own.
internal type Originals {
  forms: List<Form> = [],
  by_heading: Map<Heading, List<Size>> = Map(),
  report_count: Size = 0,
  repeat_count: Size = 0,
}

data Form { wording: Wording, report: Size, is_repeat: Bool }
data Heading { event: Event, year: Year, name: Name }
type Name = full(Text) | parts(List<Text>)

internal fn Originals.new() -> Originals { Originals {} }

// Each form is the record of its report, or of one of that report's repeats.
internal spec fn Originals.is_from(self, reports: [Report], repeats: [Repeat]) -> Bool {
  every form in @forms {
    form.report < reports.size
      and if form.is_repeat {
        any repeat in repeats {
          repeat.report == form.report and repeat.record == form.wording.record
        }
      } else {
        reports[form.report].record == form.wording.record
      }
  }
}

internal spec fn Originals.has_original(
  self,
  record: Record,
  report: Int,
  variants: Variants,
) -> Bool {
  any form in @forms {
    form.report == report and agrees_given(record, form.wording.record, variants)
  }
}

internal spec fn Originals.has_vaguer(
  self,
  record: Record,
  report: Int,
  variants: Variants,
) -> Bool {
  any form in @forms {
    form.report == report
      and not form.is_repeat
      and agrees_given(form.wording.record, record, variants)
  }
}

// Two records that agree share one of these.
fn Wording.headings(self, variants: Variants) -> List<Heading> {
  date = @record.date else return []
  names: List<Name> = [:full(@full_name), :parts(@names.map(key => variants.standard(key)))]
  names.map(name => Heading { event: @record.event, year: date.year, name })
}

// Files the reports and repeats that have been added since the last call.
internal fn Originals.catch_up(
  edit self,
  reports: [Report],
  repeats: [Repeat],
  variants: Variants,
) {
  proved require @is_from(reports, repeats),
    every repeat in repeats { repeat.report < reports.size }

  claim @is_from(reports, repeats)

  for at in @report_count..reports.size {
    @file(Form { wording: Wording(reports[at].record), report: at, is_repeat: false }, variants)
  }

  for repeat in repeats[@repeat_count..] {
    @file(
      Form { wording: Wording(repeat.record), report: repeat.report, is_repeat: true },
      variants,
    )
  }

  @report_count = reports.size
  @repeat_count = repeats.size
}

fn Originals.file(edit self, take form: Form, variants: Variants) {
  claim @forms == old @forms + [old form]

  give_way()
  for heading in form.wording.headings(variants) {
    @by_heading.get_or_insert(heading, []).push(@forms.size)
  }

  @forms.push(form)
}

// Returns the first report that the record is a likely copy of.
internal fn Originals.first_original(
  self,
  wording: Wording,
  seen: Seen,
  variants: Variants,
) -> Size? {
  claim if result is some(report) {
    @has_original(wording.record, report, variants)
      and if wording.record.birth_year is some(year) {
        any known: Year { seen.has_year(report, known) and are_close(year, known) }
      }
  }

  @first_report(wording, variants, form => {
    fits = if wording.record.birth_year is some(year) {
      seen.has_close_year(form.report, year)
    } else {
      true
    }

    fits and wording.agrees_with(form.wording, variants)
  })
}

// Returns the first report whose own record would be a likely copy of this one.
internal fn Originals.first_vaguer(
  self,
  wording: Wording,
  released: Set<Mark>,
  variants: Variants,
) -> Size? {
  claim if result is some(report) { @has_vaguer(wording.record, report, variants) }

  @first_report(wording, variants, form => {
    not form.is_repeat
      and knows_year_of(wording.record, form.wording.record)
      and form.wording.agrees_with(wording, variants)
      and not released.has(id_mark(form.wording.record))
  })
}

// The record has no year of birth, or the original has one that's close to it.
fn knows_year_of(original: Record, record: Record) -> Bool {
  year = record.birth_year else return true
  original.birth_year is some(known) and are_close(year, known)
}

// Returns the first report that has a wanted form under one of the record's headings.
fn Originals.first_report(
  self,
  wording: Wording,
  variants: Variants,
  is_wanted: pure fn(Form) -> Bool,
) -> Size? {
  claim if result is some(report) {
    any form in @forms { form.report == report and is_wanted(form) }
  }

  var first: Size? = none
  for heading in wording.headings(variants) {
    for at in @by_heading.get(heading) else continue {
      form = @forms[at]
      if form.report < (first else @report_count) and is_wanted(form) { first = form.report }
    }
  }

  first
}
