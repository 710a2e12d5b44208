import tasks

const hales = Search { name: "Hales", surnames: ["Hale", "Hail"], born: decade(1840) }
const ann = baptism("1", "Ann", "Hale")

test "each fake archive follows its script, and repeats the last step" with genwatch {
  Archive.script("parish.example", [:records([ann]), :hang, :fail_with("closed")])
  Archive.script("county.example", [:records([])])

  expect Archive.search("parish.example", hales) == :found([ann])
  expect tasks.limit_waits(1m, () => Archive.search("parish.example", hales)) == :timed_out
  for _ in 0..2 {
    expect Archive.search("parish.example", hales) == :failed("closed")
    expect Archive.search("county.example", hales) == :found([])
  }
}

test "the fakes respell a record as archives do" {
  expect respelled(ann, "Hail").surname == "Hail" and respelled(ann, "Hail").id == "1"
  expect reindexed(ann, "9").surname == " HALÉ" and reindexed(ann, "9").id == "9"
  expect name_key(reindexed(ann, "9").surname) == name_key(ann.surname)
}
