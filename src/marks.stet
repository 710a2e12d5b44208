// The two marks by which a record is recognized when it comes back.

import ./names { letters_in, letters_join, name_key }
import ./pacing { extend_list, give_way }
import ./records { Date, Event, Record }

// An id survives a corrected spelling. The details survive a renumbering, and are the same in
// every archive that has a copy of the record, but namesakes share them too.
pub type Mark = id(archive: Text, id: Text) | details(Details)

// The event is included so that an infant's burial isn't taken for the baptism on the same day.
pub data Details { name: Text, date: Date?, place: Text, event: Event }

pub fn id_mark(record: Record) -> Mark { :id(record.archive, record.id) }

pub fn details_mark(record: Record) -> Mark {
  // Archives disagree on where given names end, as in "Jan van" and "Dyck".
  name = name_key("{record.given_names} {record.surname}")
  :details(Details { name, date: record.date, place: name_key(record.place), event: record.event })
}

// The history's claims compare marks, so this says what that means for the records themselves.
pub proof fn marks_identify_records(a: Record, b: Record) {
  claim (id_mark(a) == id_mark(b)) == (a.archive == b.archive and a.id == b.id)
  claim (details_mark(a) == details_mark(b)) == has_same_details(a, b)
  claim id_mark(a) != details_mark(b)
}

// Retyping either name of a record, or giving it another id, link or age, doesn't change its
// details.
pub proof fn retyping_keeps_details(a: Record, b: Record) {
  require a.date == b.date, a.event == b.event

  claim if letters_in(a.given_names) + letters_in(a.surname)
        == letters_in(b.given_names) + letters_in(b.surname)
      and letters_in(a.place) == letters_in(b.place) {
    details_mark(a) == details_mark(b)
  }

  letters_join(full_name(a), a.given_names, " ", a.surname)
  letters_join(full_name(b), b.given_names, " ", b.surname)
}

spec fn has_same_details(a: Record, b: Record) -> Bool {
  name_key(full_name(a)) == name_key(full_name(b))
    and name_key(a.place) == name_key(b.place)
    and a.date == b.date
    and a.event == b.event
}

// Only the claims use this, so that a slip in `details_mark` can't change them too.
fn full_name(record: Record) -> Text { "{record.given_names} {record.surname}" }

pub spec fn has_mark(record: Record, mark: Mark) -> Bool {
  match mark {
    :id(_, _) => id_mark(record) == mark
    :details(_) => details_mark(record) == mark
  }
}

// A record with its marks, so that they're only worked out once.
pub type Sighting { pub readonly record: Record, pub readonly id: Mark, pub readonly details: Mark }
  claim @id == id_mark(@record) and @details == details_mark(@record)
  claim @id is :id(_, _) and @details is :details(_)

pub fn Sighting.new(record: Record) -> Sighting {
  Sighting { record, id: id_mark(record), details: details_mark(record) }
}

// The records that one run compares, indexed by their marks. Those that it found come first, and
// the rest were kept from earlier runs.
pub type Results {
  pub readonly sightings: List<Sighting>,
  pub readonly found_count: Size,
  pub readonly positions: Map<Mark, List<Size>>,
}
  claim is_index_of(@positions, @sightings) and @found_count <= @sightings.size

// Each mark leads to all of the sightings that have it, and to no other.
spec fn is_index_of(positions: Map<Mark, List<Size>>, sightings: [Sighting]) -> Bool {
  (every at, sighting in sightings {
    positions.get(sighting.id) is some(by_id)
      and by_id.has(at)
      and positions.get(sighting.details) is some(by_details)
      and by_details.has(at)
  })
    and every mark, found in positions {
      every at in found {
        at < sightings.size and (sightings[at].id == mark or sightings[at].details == mark)
      }
    }
}

pub spec fn Results.has(self, record: Record) -> Bool {
  any sighting in @sightings { sighting.record == record }
}

pub spec fn Results.has_found(self, record: Record) -> Bool {
  any at in 0..@found_count { @sightings[at].record == record }
}

pub fn Results.new(found: [Record], kept: [Sighting]) -> Results {
  claim result.found_count == found.size and result.sightings[found.size..] == kept
  claim every at, record in found { result.sightings[at].record == record }
  claim every record: Record { result.has_found(record) == found.has(record) }
  claim every record: Record {
    result.has(record) == (found.has(record) or any sighting in kept { sighting.record == record })
  }

  var sightings = List<Sighting>()
  for at, record in found {
    invariant sightings.size == at and every k in 0..at { sightings[k].record == found[k] }

    give_way()
    sightings.push(Sighting(record))
  }

  extend_list(edit sightings, kept)
  positions = index_of(sightings)
  Results { sightings, found_count: found.size, positions }
}

fn index_of(sightings: [Sighting]) -> Map<Mark, List<Size>> {
  claim is_index_of(result, sightings)

  var positions = Map<Mark, List<Size>>()
  for at, sighting in sightings {
    invariant is_index_of(positions, sightings[..at])

    give_way()
    positions.get_or_insert(sighting.id, []).push(at)
    positions.get_or_insert(sighting.details, []).push(at)
  }

  positions
}
