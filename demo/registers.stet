// Stands in for two archives, which change between queries. A real provider would send the search
// to `host`, and turn the response into records.

import genwatch { Archive, Date, Id, Record, Search }
import net { Host }
import time

// The watcher's tasks all call it, so it has to be shared.
pub shared type Registers { pub queries: Map<Text, Int> = Map() }

pub Registers is Archive {
  fn search(edit self, host: Host, _search: Search) -> Archive.search {
    @queries.increment("{host}")
    match ("{host}", @queries["{host}"]) {
      ("parish.example", 1) => :found([
        baptism("parish", "P17", "Anna", "Müller", 1843),
        baptism("parish", "P90", "Georg", "Müller", 1861),
      ])
      // Anna's name has been corrected, and her brother has been indexed.
      ("parish.example", _) => :found([
        baptism("parish", "P17", "Hanna", "Mueller", 1843),
        baptism("parish", "P31", "Josef", "Müller", 1846),
      ])
      ("county.example", 1) => :failed("down for maintenance")
      ("county.example", _) => :found([baptism("county", "4402", "ANNA", "MULLER", 1843)])
      else => :failed("no such archive")
    }
  }
}

fn baptism(archive: Id, id: Id, given_names: Str, surname: Str, year: time.Year) -> Record {
  date = Date { year, month: 3, day: 12 }
  Record { archive, id, event: :baptism, given_names, surname, date, place: "Whitby, Yorkshire" }
}
