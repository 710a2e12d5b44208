// One baptism as three archives have it, and a search that can tell, for the other tests.

import ./records { Date, Record }
import ./searches { Search }
import /genwatch { baptism }

pub const hales = Search {
  name: "Hales",
  surnames: ["Hale"],
  variants: [["Hale", "Hail"], ["William", "Wm"], ["Yorkshire", "Yorks"]],
  holds_back_copies: true,
}

pub const register = baptism("1", "William", "Hale")

pub const transcript = Record {
  ..baptism("9", "Wm", "Hail"),
  archive: "county",
  place: "Whitby, Yorks",
}

pub const index = Record {
  ..register,
  archive: "index",
  id: "5",
  date: Date { year: 1843 },
  place: "Yorkshire",
}
