// Records that the tests share.

import ./records { Date, Id, Record }

pub fn baptism(id: Id, given_names: Str, surname: Str) -> Record {
  Record {
    archive: "parish",
    id,
    event: :baptism,
    given_names,
    surname,
    date: Date { year: 1843, month: 3, day: 12 },
    place: "St Mary, Whitby, Yorkshire",
  }
}
