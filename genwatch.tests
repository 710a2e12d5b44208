// Tests the fakes and the texts. The watcher's tests are in test/watcher.

const hales = Search { name: "Hales", surnames: ["Hale", "Hail"], born: decade(1840) }
const ann = baptism("1", "Ann", "Hale")
const tom = baptism("2", "Tom", "Hale")

with genwatch

test "each fake archive follows its script, and repeats the last step" {
  Archive.script("parish.example", [:records([ann]), :hang, :records([tom]), :fail_with("closed")])
  Archive.script("county.example", [:records([])])

  expect Archive.search("parish.example", hales) == :found([ann])
  expect tasks.limit_waits(1m, () => Archive.search("parish.example", hales)) == :timed_out
  expect Archive.search("parish.example", hales) == :found([tom])
  for _ in 0..2 {
    expect Archive.search("parish.example", hales) == :failed("closed")
    expect Archive.search("county.example", hales) == :found([])
  }
}

test "the fakes respell a record as archives do" {
  expect respelled(ann, "Hail").surname == "Hail" and respelled(ann, "Hail").id == "1"
  expect reindexed(ann, "9").surname == " HALÉ" and reindexed(ann, "9").id == "9"
  expect name_key(reindexed(ann, "9").surname) == name_key(ann.surname)
}

test "a search is built from a decade, and a name that's taken is explained" {
  expect decade(each(1840, 1845, 1849)) == Years { first: 1840, last: 1849 }
  expect "{NameTaken { name: "Hales" }}" == "a search named Hales is already being watched"
}

test "a run is described in one line" {
  failed_queries: List<(Size, QueryFailure)> = [(0, :timed_out), (2, :failed("closed"))]
  expect "{Run { name: "Hales", outcome: :reported(1), failed_queries }}"
    == "Hales: reported 1 record; query 0 timed out; query 2 failed: closed"

  outcome = Outcome.not_saved("full")
  run = Run {
    name: "Hales",
    outcome,
    failed_queries,
    new_likely_copies: 1,
    reported_before_failure: 2_000,
  }

  expect "{run}"
    == "Hales: the history wasn't saved: full; reported 2,000 records before that; "
      + "held back 1 likely copy; query 0 timed out; query 2 failed: closed"
}

test "a variant that's refused is named" {
  expect "{BadVariant { search: "Jos", variant: "JO", problem: :in_two_groups }}"
    == `the variant "JO" of the search Jos is in two groups`
  expect "{BadVariant { search: "Jos", variant: "?", problem: :blank }}"
    == `the variant "?" of the search Jos has no letters or digits`
}
