import /genwatch { baptism }

const mary_ann = Search {
  name: "Mary Ann",
  surnames: ["Miller", "Müller"],
  given_names: ["Ann"],
  born: decade(1845),
  places: ["whitby"],
  events: [:birth, :baptism],
}

test "a match has a reason for each filter" {
  reasons = mary_ann.reasons_for(baptism("1", "Mary\u{a0}Ann", "MULLER")) else panic("it matches")
  expect reasons.map(reason => "{reason}") == [
    "surname matches Müller",
    "given name matches Ann",
    "born 1840 to 1849",
    "place matches whitby",
    "event is baptism",
  ]
}

test "a record that fails any one filter doesn't match" {
  good = baptism("1", "Ann", "Miller")
  expect mary_ann.reasons_for(good) is not none

  bad = each(
    Record { ..good, surname: "Millerson" },
    Record { ..good, surname: "" },
    Record { ..good, given_names: "Joanna" },
    Record { ..good, birth_year: 1839 },
    Record { ..good, birth_year: 1850 },
    Record { ..good, date: none },
    Record { ..good, place: "Whitby Road, Leeds" },
    Record { ..good, event: :burial, birth_year: 1843 },
  )

  expect mary_ann.reasons_for(bad) is none
}

test "a decade includes its first and last years" {
  record = Record { ..baptism("1", "Ann", "Miller"), birth_year: each(1840, 1849) }
  expect mary_ann.reasons_for(record) is not none
}

test "a hyphen separates given names" {
  expect mary_ann.reasons_for(baptism("1", "Mary-Ann", "Miller")) is not none
}

test "a hyphenated given name is found among others" {
  search = Search { name: "", given_names: ["Jean-Baptiste"] }
  expect search.reasons_for(baptism("1", "Jean-Baptiste Joseph", "Roy")) is not none
}

test "given names are found however they're separated" {
  given_names = each("Mary\u{2010}Ann", "Mary–Ann", "Mary,Ann", "Mary/Ann", "M.Ann")
  expect mary_ann.reasons_for(baptism("1", given_names, "Miller")) is not none
}

test "the commas of other scripts separate a place's parts" {
  (town, place) = each(("القاهرة", "القاهرة، مصر"), ("台山", "台山，广东"))
  record = Record { ..baptism("1", "Ann", "Hale"), place }
  expect Search { name: "", places: [town] }.reasons_for(record) is not none
}

test "given names and places also match as a whole" {
  search = Search { name: "", given_names: ["Maryann"], places: ["St. Mary Whitby Yorkshire"] }
  expect search.reasons_for(baptism("1", "Mary Ann", "Miller")) is not none
}

test "a search with no filters matches everything" (record: Record) {
  expect Search { name: "" }.reasons_for(record) == []
}

test "a record that lacks a name or a place doesn't match an item with no letters" {
  blank = each("", " ", "?")
  ann = baptism("1", "Ann", "Hale")
  (search, record) = each(
    (Search { name: "", surnames: ["Hale", blank] }, Record { ..ann, surname: "" }),
    (Search { name: "", given_names: ["Tom", blank] }, Record { ..ann, given_names: "Ann ?" }),
    (Search { name: "", places: ["Leeds", blank] }, Record { ..ann, place: "Whitby, , Yorkshire" }),
    (Search { name: "", surnames: [blank] }, ann),
  )

  expect search.reasons_for(record) is none
}
