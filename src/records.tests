import /genwatch { baptism }

test "a record is shown with as much of its date as is known" {
  ann = Record { ..baptism("7", "Ann", "Hale"), place: "Whitby" }
  expect "{ann}" == "Ann Hale, baptism, 1843-03-12, Whitby (parish 7)"
  expect "{Record { ..ann, date: none }}" == "Ann Hale, baptism, undated, Whitby (parish 7)"
  expect "{Date { year: 1843 }}" == "1843"
  expect "{Date { year: 1700, month: 2, day: 29 }}" == "1700-02-29"
}

test "a record is shown with any year of birth" {
  date = Date { year: 1851, month: 3, day: 30 }
  john = Record { ..baptism("2", "John", "Hale"), event: :census, date, place: "Whitby" }
  expect "{Record { ..john, birth_year: 1843 }}"
    == "John Hale (born 1843), census, 1851-03-30, Whitby (parish 2)"
}

test "only a birth or a baptism gives the year of birth by its date" {
  event = each(Event.all)
  record = Record { ..baptism("7", "Ann", "Hale"), event }
  expect record.year_born() == if event is :birth | :baptism { 1843 } else { none }
  expect Record { ..record, birth_year: 1820 }.year_born() == 1820
  expect Record { ..record, date: none }.year_born() is none
}
