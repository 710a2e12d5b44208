import /genwatch { baptism }

const mary_ann = Search {
  name: "Mary Ann",
  surnames: ["Miller", "Müller"],
  given_names: ["Ann"],
  born: decade(1845),
  places: ["whitby"],
  events: [:birth, :baptism],
}

test "a match has a reason for each filter" {
  reasons = mary_ann.reasons_for(baptism("1", "Mary\u{a0}Ann", "MULLER")) else panic("it matches")
  expect reasons.map(reason => "{reason}") == [
    "surname matches Müller",
    "given name matches Ann",
    "born 1840 to 1849",
    "place matches whitby",
    "event is baptism",
  ]
}

test "a record that fails any one filter doesn't match" {
  good = baptism("1", "Ann", "Miller")
  expect mary_ann.reasons_for(good) is not none

  bad = each(
    Record { ..good, surname: "Millerson" },
    Record { ..good, surname: "" },
    Record { ..good, given_names: "Joanna" },
    Record { ..good, birth_year: 1839 },
    Record { ..good, birth_year: 1850 },
    Record { ..good, date: none },
    Record { ..good, place: "Whitby Road, Leeds" },
    Record { ..good, event: :burial, birth_year: 1843 },
  )

  expect mary_ann.reasons_for(bad) is none
}

test "a decade includes its first and last years" {
  record = Record { ..baptism("1", "Ann", "Miller"), birth_year: each(1840, 1849) }
  expect mary_ann.reasons_for(record) is not none
}

test "a hyphen separates given names" {
  expect mary_ann.reasons_for(baptism("1", "Mary-Ann", "Miller")) is not none
}

test "a hyphenated given name is found among others" {
  search = Search { name: "", given_names: ["Jean-Baptiste"] }
  expect search.reasons_for(baptism("1", "Jean-Baptiste Joseph", "Roy")) is not none
}

test "given names are found however they're separated" {
  given_names = each("Mary\u{2010}Ann", "Mary–Ann", "Mary,Ann", "Mary/Ann", "M.Ann")
  expect mary_ann.reasons_for(baptism("1", given_names, "Miller")) is not none
}

test "the commas of other scripts separate a place's parts" {
  (town, place) = each(("القاهرة", "القاهرة، مصر"), ("台山", "台山，广东"))
  record = Record { ..baptism("1", "Ann", "Hale"), place }
  expect Search { name: "", places: [town] }.reasons_for(record) is not none
}

fn has_place(place: Str, wanted: Str) -> Bool {
  record = Record { ..baptism("1", "Ann", "Hale"), place }
  Search { name: "", places: [wanted] }.reasons_for(record) is not none
}

test "a place is found in a fuller one" {
  wanted = each("Whitby, Yorkshire", "whitby yorkshire")
  for place in ["St Mary, Whitby, Yorkshire", "Whitby, North Riding, Yorkshire, England"] {
    record = Record { ..baptism("1", "Ann", "Hale"), place }
    reasons = Search { name: "", places: [wanted] }.reasons_for(record) else []
    expect reasons.map(reason => "{reason}") == ["place matches {wanted}"]
  }

  for place in ["Whitby, Ontario", "Yorkshire, Whitby", "Whitby", "New Whitby, Yorkshire"] {
    expect not has_place(place, wanted)
  }
}

test "given names are found among more of them" {
  wanted = each("Mary Ann", "Maryann")
  for given_names in ["Mary Ann Jane", "Mary Jane Ann", "Jane Mary-Ann"] {
    expect has_given_name(baptism("1", given_names, "Hale"), wanted)
  }

  for given_names in ["Ann Mary", "Mary Anne", "Rosemary Ann"] {
    expect not has_given_name(baptism("1", given_names, "Hale"), wanted)
  }
}

test "no given name is used twice, even as a half" {
  expect not has_given_name(baptism("1", "Ann", "Hale"), "Ann Ann")
  expect not has_given_name(baptism("1", "Mary-Ann", "Hale"), each("Mary Ann Ann", "Mary Mary Ann"))
}

test "a thousand given names that nearly match are ruled out quickly" {
  set_time_limit(1s)
  record = baptism("1", "A ".repeat(1000), "Hale")
  expect not has_given_name(record, "A ".repeat(30) + "B")
  expect has_given_name(record, "A ".repeat(30))
}

test "a surname only matches the whole" {
  search = Search { name: "", surnames: ["García"] }
  expect search.reasons_for(baptism("1", "Ana", each("García López", "García-López"))) is none
}

// Returns every character in one of Unicode's categories, such as "Pd" for dashes.
fn category(name: Str) -> List<Text> {
  ranges = unicode.category_ranges(name) else panic("Unicode has that category")
  var found = List<Text>()
  for range in ranges.chunks(2) {
    for code in range[0]..=range[1] {
      if Char.of(u32(code)) is some(c) { found.push("{c}") }
    }
  }

  found
}

// These are Latin, Armenian, Arabic, Ethiopic and CJK commas, in each width that Unicode has.
fn commas() -> List<Text> {
  category("Po").filter(c => [",", "՝", "،", "፣", "、"].any(comma => unicode.nfkd(c) == comma))
}

type Part = ann | mary | jean | renee | darcy

table spelled(part: Part) -> Str {
  :ann   => "Ann"
  :mary  => "Mary"
  :jean  => "Jean"
  :renee => "Rene\u{301}e"
  :darcy => "D’Arcy"
}

// A given name has one part, or two that are joined.
data GivenName { first: Part, second: Part? }

fn GivenName.written(self, joint: Str) -> Text {
  first = spelled(@first)
  if @second is some(second) { "{first}{joint}{spelled(second)}" } else { copy first }
}

// Returns every way to pick some of the parts, in their order.
fn selections(parts: [Part]) -> List<List<Part>> {
  var picked: List<List<Part>> = [[]]
  for part in parts { picked += picked.map(earlier => earlier + [part]) }
  picked
}

// Returns those, and every list of up to three parts, in any order and with any repeats.
fn filters_to_try(parts: [Part]) -> List<List<Part>> {
  var filters = selections(parts)
  for a in Part.all {
    filters.push([a])
    for b in Part.all {
      filters.push([a, b])
      for c in Part.all { filters.push([a, b, c]) }
    }
  }

  filters
}

fn joined(parts: [Part], joint: Str) -> Text { parts.map(part => spelled(part)).join(joint) }

test "a given name matches just when it's some of a record's names and halves, in their order" (
  first: GivenName,
  others: List<GivenName>,
  gap: u8,
  joint: u8,
) {
  gaps = category("Zs") + commas() + ["\t", "/", ", "]
  joints = category("Pd") + ["."]
  names = [first] + others.first_items(2)
  written = names.map(name => name.written(joints[Int(joint) % joints.size]))
  record = baptism("1", written.join(gaps[Int(gap) % gaps.size]), "Hale")

  parts = names.flat_map(name => [some(name.first), name.second].filter_map(part => part))
  matching = selections(parts)[1..]
  for wanted in filters_to_try(parts) {
    expect has_given_name(record, joined(wanted, "-")) == matching.has(wanted)
  }

  expect not has_given_name(record, "Arcy") and not has_given_name(record, "Rene")
}

fn has_given_name(record: Record, name: Str) -> Bool {
  Search { name: "", given_names: [name] }.reasons_for(record) is not none
}

test "a place matches just its parts between commas, whichever comma it has" {
  for comma in commas() {
    place = ["St. Mary", "Stoke-on-Trent", "North Riding"].join(comma)
    record = Record { ..baptism("1", "Ann", "Hale"), place }
    matched = ["St Mary", "Mary", "Stoke on Trent", "Stoke", "North Riding", "Riding"].filter(
      wanted => Search { name: "", places: [wanted] }.reasons_for(record) is not none
    )
    expect matched.join("; ") == "St Mary; Stoke on Trent; North Riding"
  }
}

test "an apostrophe doesn't split a given name" {
  expect not has_given_name(baptism("1", each("D'Arcy", "D’Arcy"), "Hale"), "Arcy")
}

// The claims share the code that splits, so they can't tell if it splits too much.
test "no character but the known separators splits a given name or a place" {
  set_time_limit(120s)
  in_places = Set.of(commas())
  spaces = category("Z") + ["\t", "\n", "\u{b}", "\u{c}", "\r", "\u{85}"]
  in_names = Set.of(spaces + commas() + category("Pd") + ["/", "."])
  for c in category(each("L", "M", "N", "P", "S", "Z", "Cc", "Cf")) {
    expect has_given_name(baptism("1", "D{c}Arcy", "Hale"), "Arcy") == in_names.has(c)
    expect has_place("D{c}Arcy", "Arcy") == in_places.has(c)
  }
}

test "a place matches just when it's some of a record's parts, in their order" (drawn: List<Part>) {
  parts = drawn.first_items(5)
  matching = selections(parts)[1..]
  for wanted in filters_to_try(parts) {
    expect has_place(joined(parts, ", "), joined(wanted, " ")) == matching.has(wanted)
  }
}

// One part may start another here, so taking the first part that fits isn't enough.
type Syllable = a | b | ab | aa

test "parts are matched however their letters overlap" (drawn: List<Syllable>, wanted: List<Bool>) {
  parts = drawn.first_items(8).map(part => part.name)
  var matching: List<Text> = [""]
  for part in parts { matching += matching.map(earlier => earlier + part) }

  other = wanted.first_items(5).map(is_a => if is_a { "a" } else { "b" }).join("")
  for item in Set.of(matching + [other]) {
    expect has_place(parts.join(","), item) == (item != "" and matching.has(item))
  }
}

test "the whole and a hyphenated name match even if a diacritic has strayed past a separator" {
  // A key puts Devanagari's nukta before its virama, so these aren't their parts' keys joined.
  wanted = "ज\u{93c}\u{94d}"
  given_names = each("ज\u{94d} \u{93c}", "Ann ज\u{94d}-\u{93c}")
  expect has_given_name(baptism("1", given_names, "Hale"), wanted)
  expect has_place("ज\u{94d},\u{93c}", wanted)
}

test "given names and places also match as a whole" {
  search = Search { name: "", given_names: ["Maryann"], places: ["St. Mary Whitby Yorkshire"] }
  expect search.reasons_for(baptism("1", "Mary Ann", "Miller")) is not none
}

test "a search with no filters matches everything" (record: Record) {
  expect Search { name: "" }.reasons_for(record) == []
}

test "a record that lacks a name or a place doesn't match an item with no letters" {
  blank = each("", " ", "?")
  ann = baptism("1", "Ann", "Hale")
  (search, record) = each(
    (Search { name: "", surnames: ["Hale", blank] }, Record { ..ann, surname: "" }),
    (Search { name: "", given_names: ["Tom", blank] }, Record { ..ann, given_names: "Ann ?" }),
    (Search { name: "", places: ["Leeds", blank] }, Record { ..ann, place: "Whitby, , Yorkshire" }),
    (Search { name: "", surnames: [blank] }, ann),
  )

  expect search.reasons_for(record) is none
}

const with_variants = Search {
  name: "",
  variants: [["Hale", "Hail"], ["William", "Wm"], ["Yorkshire", "Yorks"], ["Polly", "Mary Ann"]],
}

test "a record's variants match, and the reasons quote the search" {
  search = Search {
    ..with_variants,
    surnames: ["Hale"],
    given_names: ["William"],
    places: ["Whitby, Yorkshire"],
  }

  record = Record {
    ..baptism("9", each("Wm", "WM.", "John Wm.Henry"), "HÁIL"),
    place: "Whitby, Yorks",
  }

  expect (search.reasons_for(record) else []).map(reason => "{reason}")
    == ["surname matches Hale", "given name matches William", "place matches Whitby, Yorkshire"]
  expect Search { ..search, variants: [] }.reasons_for(record) is none
}

test "a variant stands for a whole surname or whole parts, and is only used once" {
  (wanted, given_names, matches) = each(
    ("Wm Henry", "William John Henry", true),
    ("Mary Ann", "Polly", true),
    ("Polly", "Mary Ann", true),
    ("William Wm", "William", false),
    ("Wm William", "William Wm", true),
    ("Williamson", "Wmson", false),
    ("Hale", "Wm", false),
  )

  search = Search { ..with_variants, given_names: [wanted] }
  expect (search.reasons_for(baptism("1", given_names, "Hale")) is not none) == matches
  expect Search { ..with_variants, surnames: ["Hale"] }.reasons_for(
    baptism("1", "Ann", "Hail Ward")
  ) is none
}

test "neighbouring given names stand for any name in their group" {
  (wanted, given_names, matches) = each(
    ("Thomas", "Thos.", true),
    ("Thomas", "Tho.s", true),
    ("Thomas", "Tho.s Henry", true),
    ("Polly", "Mary Ann", true),
    ("Polly", "Mary-Ann", true),
    ("Polly", "Sarah Mary Ann", true),
    ("Polly", "Mary", false),
    ("Polly", "Ann Mary", false),
    ("Polly", "Mary Jane Ann", false),
    ("Polly Elizabeth", "Mary Ann Elizabeth", true),
    ("Polly Ann", "Mary Ann", false),
  )

  variants: List<List<Text>> = [["Thomas", "Tho.s"], ["Polly", "Mary Ann"]]
  search = Search { name: "", given_names: [wanted], variants }
  reasons = search.reasons_for(baptism("1", given_names, "Hale")) else []
  expect reasons.map(reason => "{reason}")
    == if matches { ["given name matches {wanted}"] } else { [] }
}

test "neighbouring parts of a place stand for any name in their group" {
  (place, matches) = each(("Whitby, St Mary, Yorkshire", true), ("Whitby, Yorkshire", false))
  search = Search {
    name: "",
    places: ["Whitby Parish Church"],
    variants: [["Whitby Parish Church", "Whitby, St Mary"]],
  }

  expect (search.reasons_for(Record { ..baptism("1", "Ann", "Hale"), place }) is not none)
    == matches
}

type Group = first | second

test "a place matches just when it's some of a record's parts or their variants, in order" (
  drawn: List<Syllable>,
  grouping: [Group?; 4],
  wanted: List<Bool>,
) {
  variants = Group.all.map(
    group => Syllable.all.filter(part => grouping[Int(part)] == group).map(part => copy part.name)
  )

  parts = drawn.first_items(4)

  // This has all that can be made from no parts, from the first, from the first two and so on.
  var made: List<List<Text>> = [[""]]
  for at, part in parts {
    var more = made[at] + made[at].map(earlier => earlier + part.name)
    for first in 0..=at {
      neighbours = parts[first..at + 1].map(neighbour => neighbour.name).join("")
      for form in variants.filter(group => group.has(neighbours)).flatten() {
        more += made[first].map(earlier => earlier + form)
      }
    }

    made.push(more)
  }

  matching = made[parts.size]
  record = Record { ..baptism("1", "Ann", "Hale"), place: parts.map(part => part.name).join(",") }
  other = wanted.first_items(6).map(is_a => if is_a { "a" } else { "b" }).join("")
  for item in Set.of(matching + [other]) {
    reasons = Search { name: "", places: [item], variants }.reasons_for(record)
    expect (reasons is not none) == (item != "" and matching.has(item))
  }
}

type Joint = nothing | space | dash | stop | comma | slash

test "a record that's spelled as a variant is found by the rest of its group, whatever is in it" (
  pieces: List<(Text, Joint)>,
) {
  spelling =
    pieces.map(((piece, joint)) => piece + ["", " ", "-", ".", ",", "/"][Int(joint)]).join("")
  if name_key(spelling).is_empty() { return }

  other: List<Text> = ["Other"]
  search = Search {
    name: "",
    surnames: other,
    given_names: other,
    places: other,
    variants: [["Other", spelling]],
  }

  expect search.reasons_for(Record { ..baptism("1", spelling, spelling), place: spelling })
    is not none
}

test "a variant finds its own spelling even if a diacritic has strayed past a separator" {
  spelling = "ज\u{94d},\u{93c}"
  search = Search { name: "", given_names: ["J"], places: ["J"], variants: [["J", spelling]] }
  expect search.reasons_for(Record { ..baptism("1", spelling, "Hale"), place: spelling })
    is not none
}

test "a search that was saved before there were variants still opens" {
  saved = `{"name":"Hales","surnames":["Hale"],"given_names":[],"places":[],"events":[]}`
  expect json.decode_strict<Search>(saved) == Search { name: "Hales", surnames: ["Hale"] }
  expect json.decode_strict<Search>(json.encode(with_variants)) == with_variants
}

test "brackets and semicolons don't set a place apart, but a variant can stand for the whole" {
  places = ["Whitby (St Mary)", "Whitby; Yorkshire", "Whitby, Yorkshire"]
  expect places.map(place => has_place(place, "Whitby")) == [false, false, true]

  search = Search { name: "Hales", places: ["Whitby"], variants: [["Whitby", "Whitby (St Mary)"]] }
  found = places.map(place => Record { ..baptism("1", "Ann", "Hale"), place })
  expect found.map(record => search.reasons_for(record) is not none) == [true, false, true]
}

test "a question mark isn't a wildcard" {
  search = Search { name: "Hales", surnames: ["Sm?th"] }
  surname = each("Smith", "Smyth", "Smth")
  expect (search.reasons_for(baptism("1", "Ann", surname)) is not none) == (surname == "Smth")
}

test "an initial can join up with a given name" {
  expect has_given_name(baptism("1", "Louis Henry A.", "Hale"), "Louisa")
  expect not has_given_name(baptism("1", "Louis Henry", "Hale"), "Louisa")
}
