import ./sample_records { hales, index, register, transcript }

fn is_copy(record: Record, original: Record) -> Bool {
  Wording(record).agrees_with(Wording(original), Variants(hales.variants))
}

test "a record agrees with one that says as much or more" {
  vaguer = each(
    register,
    transcript,
    index,
    Record { ..transcript, date: Date { year: 1843, month: 3 } },
    Record { ..transcript, given_names: " Wm. ", place: "St. Mary,, YORKS" },
    Record { ..index, given_names: "Will", surname: "iam Hale" },
  )

  expect is_copy(vaguer, register)
}

test "a record doesn't agree if it says more, or something else" {
  other = each(
    Record { ..transcript, event: :burial },
    Record { ..transcript, date: Date { year: 1843, month: 3, day: 13 } },
    Record { ..transcript, date: Date { year: 1843, month: 4, day: 12 } },
    Record { ..transcript, date: Date { year: 1843, month: 4 } },
    Record { ..transcript, date: Date { year: 1844 } },
    Record { ..transcript, place: "Whitby, Ontario" },
    Record { ..transcript, place: "Whitby, Yorks, England" },
    Record { ..transcript, place: "Yorks, Whitby" },
    Record { ..transcript, given_names: "Wm Henry" },
    Record { ..transcript, given_names: "Will" },
    Record { ..transcript, surname: "Hall" },
    Record { ..transcript, given_names: "Hail", surname: "Wm" },
  )

  expect not is_copy(other, register)
  expect not is_copy(register, transcript) and not is_copy(transcript, index)
}

test "given names agree part by part, so none may be left out" {
  original = Record { ..register, given_names: "William Henry" }
  expect is_copy(Record { ..transcript, given_names: each("Wm.Henry", "Wm - Henry") }, original)
  expect not is_copy(Record { ..transcript, given_names: each("Wm", "Henry Wm") }, original)
}

test "a record with no date, given name or place doesn't even agree with itself" {
  bare = each(
    Record { ..register, date: none },
    Record { ..register, given_names: "?" },
    Record { ..register, given_names: "", surname: "William Hale" },
    Record { ..register, place: "" },
  )

  expect not is_copy(bare, bare) and not is_copy(bare, register)
}

test "neighbouring parts stand for a variant in a copy's place, but not in its given names" {
  variants = Variants([["Polly", "Mary Ann"], ["Whitby Parish Church", "St Mary, Whitby"]])
  original = Record { ..register, given_names: "Mary Ann" }
  at_church = Record { ..original, place: "Whitby Parish Church" }
  expect Wording(at_church).agrees_with(Wording(original), variants)

  polly = Record { ..original, given_names: "Polly" }
  expect not Wording(polly).agrees_with(Wording(original), variants)
  expect not Wording(original).agrees_with(Wording(polly), variants)
}
