// A saved search, and the test of a record against its filters.

import json { Json }
import time { Year }
import unicode
import ./names { name_key }
import ./records { Event, Record }
import ./variants { Variants, concatenated }

// Both years are included.
pub data Years { first: Year, last: Year } where first <= last

// Returns the decade that `year` is in, such as 1840 to 1849.
pub fn decade(year: Year) -> Years {
  claim result.first <= year <= result.last
  claim result.first % 10 == 0 and result.last == result.first + 9

  first = year / 10 * 10
  Years { first, last: first + 9 }
}

// A record has to pass every filter that's set. It passes a list by matching any one of its items,
// and an empty list isn't a filter. Names and places are compared by their keys.
pub data Search {
  name: Text,
  surnames: List<Text> = [],
  given_names: List<Text> = [],  // "Ann" and "Mary Ann" also find "Mary Jane Ann".
  born: Years? = none,
  places: List<Text> = [],  // "Whitby, Yorkshire" also finds "St Mary, Whitby, Yorkshire".
  events: List<Event> = [],
  // Groups such as ["William", "Wm"]. A record's surname, or one or more neighbouring parts of its
  // given names or place, may stand for any name in its group.
  variants: List<List<Text>> = [],
  // Lists a match in the history, and doesn't report it, if it seems to be a copy of a report and
  // says no more.
  holds_back_copies: Bool = false,
}

pub Search is Json

// A filter that a record passed, with what the search asked for.
pub type Reason = surname(Text) | given_name(Text) | born(Years) | place(Text) | event(Event)

pub Reason is Json

Reason is Shown {
  fn text(self) -> Text {
    match self {
      :surname(surname) => "surname matches {surname}"
      :given_name(name) => "given name matches {name}"
      :born(years) => "born {years.first} to {years.last}"
      :place(place) => "place matches {place}"
      :event(event) => "event is {event.name}"
    }
  }
}

pub spec fn satisfies(record: Record, search: Search) -> Bool {
  opaque
  satisfies_with(record, search, Variants(search.variants))
}

spec fn satisfies_with(record: Record, search: Search, variants: Variants) -> Bool {
  opaque
  passes_filter(surname_keys(record), search.surnames, variants)
    and passes_filter(given_name_keys(record), search.given_names, variants)
    and passes_filter(place_keys(record), search.places, variants)
    and (search.events.is_empty() or search.events.has(record.event))
    and if search.born is some(years) { is_born_in(record, years) }
}

spec fn is_born_in(record: Record, years: Years) -> Bool {
  record.year_born() is some(year) and years.first <= year <= years.last
}

spec fn passes_filter(keys: Keys, wanted: [Text], variants: Variants) -> Bool {
  wanted.is_empty() or any name in wanted { is_among(keys, name, variants) }
}

internal spec fn is_among(keys: Keys, name: Str, variants: Variants) -> Bool {
  key = name_key(name)
  not key.is_empty()
    and (keys.wholes.has(key)
      or (any whole in keys.wholes { variants.group_of(whole).has(key) })
      or is_made_of(key.bytes, keys.parts, variants))
}

// The key is some of the parts joined in their order, where one part or several neighbours may be
// replaced by a variant.
spec fn is_made_of(key: [u8], parts: [Text], variants: Variants) -> Bool {
  decreases parts.size

  last = parts.last() else return key.is_empty()
  earlier = parts[..parts.size - 1]
  is_made_of(key, earlier, variants)
    or (ends_in(key, last) and is_made_of(key[..key.size - last.size], earlier, variants))
    or any first in 0..parts.size {
      any form in variants.group_of(concatenated(parts[first..])) {
        ends_in(key, form) and is_made_of(key[..key.size - form.size], parts[..first], variants)
      }
    }
}

spec fn ends_in(key: [u8], form: Str) -> Bool {
  form.size <= key.size and key[key.size - form.size..] == form.bytes
}

// However a variant is spelled, the rest of its group finds a record that's spelled the same way.
pub proof fn variant_finds_its_spelling(record: Record, name: Str, variants: Variants) {
  require not name_key(name).is_empty()

  claim if variants.group_of(name_key(record.given_names)).has(name_key(name)) {
    is_among(given_name_keys(record), name, variants)
  }

  claim if variants.group_of(name_key(record.place)).has(name_key(name)) {
    is_among(place_keys(record), name, variants)
  }
}

// Each reason is true of the record and was asked for, and each filter that's set has a reason.
pub spec fn explains(reasons: [Reason], record: Record, search: Search) -> Bool {
  opaque
  explains_with(reasons, record, search, Variants(search.variants))
}

spec fn explains_with(
  reasons: [Reason],
  record: Record,
  search: Search,
  variants: Variants,
) -> Bool {
  opaque
  reasons.all(reason => is_true_of(reason, record, search, variants))
    and (search.surnames.is_empty() or reasons.any(reason => reason is :surname(_)))
    and (search.given_names.is_empty() or reasons.any(reason => reason is :given_name(_)))
    and (search.born is none or reasons.any(reason => reason is :born(_)))
    and (search.places.is_empty() or reasons.any(reason => reason is :place(_)))
    and (search.events.is_empty() or reasons.any(reason => reason is :event(_)))
}

spec fn is_true_of(reason: Reason, record: Record, search: Search, variants: Variants) -> Bool {
  match reason {
    :surname(name) => search.surnames.has(name) and is_among(surname_keys(record), name, variants)
    :given_name(name) =>
      search.given_names.has(name) and is_among(given_name_keys(record), name, variants)
    :born(years) => search.born == years and is_born_in(record, years)
    :place(place) => search.places.has(place) and is_among(place_keys(record), place, variants)
    :event(event) => search.events.has(event) and record.event == event
  }
}

// Returns a reason for each of the search's filters, or none if the record fails one.
pub fn Search.reasons_for(self, record: Record) -> List<Reason>? {
  claim (result is not none) == satisfies(record, self)
  claim if result is some(reasons) { explains(reasons, record, self) }

  @reasons_with(record, Variants(@variants))
}

// This is `reasons_for`, for a caller that tests many records.
internal fn Search.reasons_with(self, record: Record, variants: Variants) -> List<Reason>? {
  claim (result is not none) == satisfies_with(record, self, variants)
  claim if result is some(reasons) { explains_with(reasons, record, self, variants) }

  var reasons = List<Reason>()
  if not @surnames.is_empty() {
    reasons.push(:surname(try first_match(@surnames, surname_keys(record), variants)))
  }

  if not @given_names.is_empty() {
    reasons.push(:given_name(try first_match(@given_names, given_name_keys(record), variants)))
  }

  if @born is some(years) {
    year = try record.year_born()
    if year < years.first or year > years.last { return none }
    reasons.push(:born(years))
  }

  if not @places.is_empty() {
    reasons.push(:place(try first_match(@places, place_keys(record), variants)))
  }

  if not @events.is_empty() {
    if not @events.has(record.event) { return none }
    reasons.push(:event(record.event))
  }

  reasons
}

// The keys of a record's name or place. A key sorts its combining characters, even across a
// separator, so the key of a whole isn't always those of its parts, joined.
internal data Keys { wholes: List<Text>, parts: List<Text> }

// Returns true if a filter's item with this key finds the name or the place.
internal fn Keys.has(self, key: Str, variants: Variants) -> Bool {
  // An item such as "" or "?" would otherwise match every record that lacks the name.
  not key.is_empty()
    and (@wholes.has(key)
      or @wholes.any(whole => variants.of(whole).has(key))
      or can_join(@parts, key, variants))
}

fn first_match(wanted: [Text], keys: Keys, variants: Variants) -> Text? {
  claim (result is not none) == any name in wanted { is_among(keys, name, variants) }
  claim if result is some(name) { wanted.has(name) and is_among(keys, name, variants) }

  for name in wanted {
    if keys.has(name_key(name), variants) { return name }
  }

  none
}

// Trying each selection of the parts would take exponential time, so this tracks how many of the
// first parts it takes to make each of the key's prefixes.
fn can_join(parts: [Text], key: [u8], variants: Variants) -> Bool {
  claim result == is_made_of(key, parts, variants)

  if parts.is_empty() { return key.is_empty() }
  var needed = List.filled(key.size + 1, parts.size + 1)
  needed[0] = 0
  for at, part in parts {
    invariant every size, fewest in needed {
      (fewest <= at or fewest > parts.size) and every count in 0..at + 1 {
        (fewest <= count) == is_made_of(key[..size], parts[..count], variants)
      }
    }

    spec before = needed
    add_form(edit needed, key, part, at, at + 1)
    stand_ins = variants.for_last_of(parts[..at + 1])
    for count, other in stand_ins {
      invariant needed.size == before.size and every size, fewest in needed {
        is_made = can_end(key[..size], part, at, before)
          or any done in stand_ins[..count] { can_end(key[..size], done.key, done.first, before) }

        fewest == if is_made { min(before[size], at + 1) } else { before[size] }
      }

      add_form(edit needed, key, other.key, other.first, at + 1)
    }
  }

  needed[key.size] <= parts.size
}

// Notes which prefixes are made by using `form` for the parts from `first` up to `end`.
fn add_form(edit needed: [Int], key: [u8], form: Str, first: Size, end: Size) {
  proved require needed.size == key.size + 1, first < end

  claim every size, fewest in needed {
    was = (old needed)[size]
    fewest == if can_end(key[..size], form, first, old needed) { min(was, end) } else { was }
  }

  for size in form.size..key.size + 1 {
    start = size - form.size
    if needed[start] <= first and key[start..size] == form.bytes {
      needed[size] = min(needed[size], end)
    }
  }
}

// The prefix is one that the parts before `first` make, followed by `form`.
spec fn can_end(prefix: [u8], form: Str, first: Int, needed: [Int]) -> Bool {
  ends_in(prefix, form) and needed.get(prefix.size - form.size) is some(fewest) and fewest <= first
}

// `satisfies` uses these three too, so each says which keys it may hold.
fn surname_keys(record: Record) -> Keys {
  claim result.wholes == [name_key(record.surname)] and result.parts.is_empty()

  Keys { wholes: [name_key(record.surname)], parts: [] }
}

internal fn given_name_keys(record: Record) -> Keys {
  spec names = separate_names(record.given_names)

  claim result.parts == names.flat_map(name => keys_of(halves_of(name)))
  claim result.wholes.has(name_key(record.given_names))
  claim every key in result.wholes {
    key == name_key(record.given_names) or any name in names { key == name_key(name) }
  }

  var keys = Keys { wholes: [name_key(record.given_names)], parts: [] }
  for name in separate_names(record.given_names) {
    halves = halves_of(name)
    if halves.size > 1 { keys.wholes.push(name_key(name)) }
    keys.parts.append(keys_of(halves))
  }

  keys
}

internal fn place_keys(record: Record) -> Keys {
  claim result.wholes == [name_key(record.place)]
  claim result.parts == keys_of(place_parts(record.place))

  Keys { wholes: [name_key(record.place)], parts: keys_of(place_parts(record.place)) }
}

fn keys_of(parts: [Str]) -> List<Text> {
  claim result.size == parts.size and every at, part in parts { result[at] == name_key(part) }

  parts.map(part => name_key(part))
}

fn separate_names(given_names: Str) -> List<Str> {
  unicode.split_where(given_names, c => c.is_space() or is_comma(c) or c == '/')
}

// Returns the halves of a name such as "Jean-Baptiste" or "Wm.Henry", or else just the name.
fn halves_of(name: Str) -> List<Str> {
  unicode.split_where(name, c => c == '.' or unicode.category(c) is :dash_punctuation)
}

fn place_parts(place: Str) -> List<Str> { unicode.split_where(place, is_comma) }

fn is_comma(c: Char) -> Bool {
  match Int(c) {
    0x2c | 0x55d | 0x60c | 0x1363 | 0x3001 => true  // Latin, Armenian, Arabic, Ethiopic and CJK
    0xfe10 | 0xfe11 | 0xfe50 | 0xfe51 | 0xff0c | 0xff64 => true  // Their other widths
    else => false
  }
}
