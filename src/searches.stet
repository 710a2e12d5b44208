// A saved search, and the test of a record against its filters.

import json { Json }
import time { Year }
import unicode
import ./names { name_key }
import ./records { Event, Record }

// Both years are included.
pub data Years { first: Year, last: Year } where first <= last

// Returns the decade that `year` is in, such as 1840 to 1849.
pub fn decade(year: Year) -> Years {
  claim result.first <= year <= result.last
  claim result.first % 10 == 0 and result.last == result.first + 9

  first = year / 10 * 10
  Years { first, last: first + 9 }
}

// A record has to pass every filter that's set. It passes a list by matching any one of its items,
// and an empty list isn't a filter. Names and places are compared by their keys.
pub data Search {
  name: Text,
  surnames: List<Text> = [],
  given_names: List<Text> = [],  // "Ann" also finds "Mary Ann".
  born: Years? = none,
  places: List<Text> = [],  // "Whitby" also finds "St Mary, Whitby, Yorkshire".
  events: List<Event> = [],
}

pub Search is Json

// A filter that a record passed, with what the search asked for.
pub type Reason = surname(Text) | given_name(Text) | born(Years) | place(Text) | event(Event)

pub Reason is Json

Reason is Shown {
  fn text(self) -> Text {
    match self {
      :surname(surname) => "surname matches {surname}"
      :given_name(name) => "given name matches {name}"
      :born(years) => "born {years.first} to {years.last}"
      :place(place) => "place matches {place}"
      :event(event) => "event is {event.name}"
    }
  }
}

pub spec fn satisfies(record: Record, search: Search) -> Bool {
  opaque
  is_listed(surname_keys(record), search.surnames)
    and is_listed(given_name_keys(record), search.given_names)
    and is_listed(place_keys(record), search.places)
    and (search.events.is_empty() or search.events.has(record.event))
    and if search.born is some(years) { is_born_in(record, years) }
}

spec fn is_born_in(record: Record, years: Years) -> Bool {
  record.year_born() is some(year) and years.first <= year <= years.last
}

spec fn is_listed(keys: [Text], wanted: [Text]) -> Bool {
  wanted.is_empty() or any name in wanted { is_among(keys, name) }
}

spec fn is_among(keys: [Text], name: Str) -> Bool {
  not name_key(name).is_empty() and keys.has(name_key(name))
}

// Each reason is true of the record and was asked for, and each filter that's set has a reason.
pub spec fn explains(reasons: [Reason], record: Record, search: Search) -> Bool {
  opaque
  reasons.all(reason => is_true_of(reason, record, search))
    and (search.surnames.is_empty() or reasons.any(reason => reason is :surname(_)))
    and (search.given_names.is_empty() or reasons.any(reason => reason is :given_name(_)))
    and (search.born is none or reasons.any(reason => reason is :born(_)))
    and (search.places.is_empty() or reasons.any(reason => reason is :place(_)))
    and (search.events.is_empty() or reasons.any(reason => reason is :event(_)))
}

spec fn is_true_of(reason: Reason, record: Record, search: Search) -> Bool {
  match reason {
    :surname(name) => search.surnames.has(name) and is_among(surname_keys(record), name)
    :given_name(name) => search.given_names.has(name) and is_among(given_name_keys(record), name)
    :born(years) => search.born == years and is_born_in(record, years)
    :place(place) => search.places.has(place) and is_among(place_keys(record), place)
    :event(event) => search.events.has(event) and record.event == event
  }
}

// Returns a reason for each of the search's filters, or none if the record fails one.
pub fn Search.reasons_for(self, record: Record) -> List<Reason>? {
  claim (result is not none) == satisfies(record, self)
  claim if result is some(reasons) { explains(reasons, record, self) }

  var reasons = List<Reason>()
  if not @surnames.is_empty() {
    reasons.push(:surname(try first_match(@surnames, surname_keys(record))))
  }

  if not @given_names.is_empty() {
    reasons.push(:given_name(try first_match(@given_names, given_name_keys(record))))
  }

  if @born is some(years) {
    year = try record.year_born()
    if year < years.first or year > years.last { return none }
    reasons.push(:born(years))
  }

  if not @places.is_empty() {
    reasons.push(:place(try first_match(@places, place_keys(record))))
  }

  if not @events.is_empty() {
    if not @events.has(record.event) { return none }
    reasons.push(:event(record.event))
  }

  reasons
}

fn first_match(wanted: [Text], keys: [Text]) -> Text? {
  claim (result is not none) == any name in wanted { is_among(keys, name) }
  claim if result is some(name) { wanted.has(name) and is_among(keys, name) }

  for name in wanted {
    // An item such as "" or "?" would otherwise match every record that lacks the name.
    key = name_key(name)
    if not key.is_empty() and keys.has(key) { return name }
  }

  none
}

// `satisfies` uses these three too, so each says which keys it may hold.
fn surname_keys(record: Record) -> List<Text> {
  claim result.size == 1 and result[0] == name_key(record.surname)

  [name_key(record.surname)]
}

fn given_name_keys(record: Record) -> List<Text> {
  spec parts = given_name_parts(record.given_names)

  claim result.size == parts.size + 1 and result[0] == name_key(record.given_names)
  claim every at, part in parts { result[at + 1] == name_key(part) }

  var keys: List<Text> = [name_key(record.given_names)]
  for part in given_name_parts(record.given_names) { keys.push(name_key(part)) }
  keys
}

fn place_keys(record: Record) -> List<Text> {
  spec parts = place_parts(record.place)

  claim result.size == parts.size + 1 and result[0] == name_key(record.place)
  claim every at, part in parts { result[at + 1] == name_key(part) }

  var keys: List<Text> = [name_key(record.place)]
  for part in place_parts(record.place) { keys.push(name_key(part)) }
  keys
}

// Returns each name, and each half of one such as "Jean-Baptiste" or "Wm.Henry".
fn given_name_parts(given_names: Str) -> List<Str> {
  var parts = List<Str>()
  for name in unicode.split_where(given_names, c => c.is_space() or is_comma(c) or c == '/') {
    parts.push(name)
    halves = unicode.split_where(name, c => c == '.' or unicode.category(c) is :dash_punctuation)
    if halves.size > 1 { parts.extend(halves) }
  }

  parts
}

fn place_parts(place: Str) -> List<Str> { unicode.split_where(place, is_comma) }

fn is_comma(c: Char) -> Bool {
  match Int(c) {
    0x2c | 0x55d | 0x60c | 0x1363 | 0x3001 => true  // Latin, Armenian, Arabic, Ethiopic and CJK
    0xfe10 | 0xfe11 | 0xfe50 | 0xfe51 | 0xff0c | 0xff64 => true  // Their other widths
    else => false
  }
}
