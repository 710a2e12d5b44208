// What an archive says about one person at one event.

import json { Json }
import time { Day, Month, Year }

// A blank id would make every record without one look like the same record.
pub type Id = Text where not it.is_blank(), "can't be blank"

pub type Event = birth | baptism | marriage | death | burial | census | other

// A date as a register gives it, which may be only a month or a year. It isn't a `time.Date`, since
// registers also hold Julian dates such as 29 February 1700.
pub data Date { year: Year, month: Month? = none, day: Day? = none }
  where day is none or month is not none, "a day needs a month"

pub Date is Json

Date is Shown {
  fn text(self) -> Text {
    var text = @year.zero_pad(4)
    if @month is some(month) { text.add("-{month.zero_pad(2)}") }
    if @day is some(day) { text.add("-{day.zero_pad(2)}") }
    text
  }
}

pub data Record {
  archive: Id,
  id: Id,  // It only has to be unique within its archive.
  event: Event,
  given_names: Text,
  surname: Text,
  date: Date?,
  place: Text,               // Commas separate its parts, as in "St Mary, Whitby, Yorkshire".
  birth_year: Year? = none,  // Set it if the record gives one or an age. It tells namesakes apart.
  link: Text = "",
}

pub Record is Json

Record is Shown {
  fn text(self) -> Text {
    date = if @date is some(known) { "{known}" } else { "undated" }
    born = if @birth_year is some(year) { " (born {year})" } else { "" }
    "{@given_names} {@surname}{born}, {@event.name}, {date}, {@place} ({@archive} {@id})"
  }
}

// Returns the year in which the person was born, if the record tells. A baptism that gives no age
// is taken to be an infant's.
pub fn Record.year_born(self) -> Year? {
  claim result == match (@birth_year, @event, @date) {
    (some(year), _, _) => year
    (none, :birth | :baptism, some(date)) => date.year
    else => none
  }

  if @birth_year is some(year) { return year }
  if @event is :birth | :baptism { @date?.year } else { none }
}
