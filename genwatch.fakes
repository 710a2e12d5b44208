// Fake archives, for the tests of apps that use this package. A test gets them by `with genwatch`.

import sim { Sim }
import unicode

// What a fake archive does with one query.
pub type Scripted = records(List<Record>) | fail_with(Text) | hang

pub shared type FakeArchives { scripts: Map<Text, List<Scripted>> = Map() }

with Archive = replaceable(FakeArchives {})

// Sets what `host` does with its next queries, in order. The last step repeats from then on.
pub fn FakeArchives.script(edit self, host: Str, steps: [Scripted]) {
  require not steps.is_empty()

  @scripts[host] = steps
}

// It ignores the search's filters, as a real archive's loose search partly does.
pub FakeArchives is Archive {
  fn search(edit self, host: Host, _search: Search) -> Archive.search {
    edit steps = @scripts.get("{host}") else panic("the test has no script for this archive")
    step = if steps.size > 1 { steps.remove(0) } else { copy steps[0] }
    match step {
      :records(found) => :found(found)
      :fail_with(why) => :failed(why)
      :hang => {
        // Returning `:timed_out` would have this method run again, and use up the next step.
        Sim.delay(365 * 24 * 60 * 60 * 1000)
        :failed("no answer in a year")
      }
    }
  }
}

// Returns a baptism at Whitby on 12 March 1843, from the archive "parish".
pub fn baptism(id: Id, given_names: Str, surname: Str) -> Record {
  Record {
    archive: "parish",
    id,
    event: :baptism,
    given_names,
    surname,
    date: Date { year: 1843, month: 3, day: 12 },
    place: "St Mary, Whitby, Yorkshire",
  }
}

// Returns the record with its transcription corrected, under the same id.
pub fn respelled(record: Record, surname: Str) -> Record { Record { ..record, surname } }

// Returns the record as a fresh index might have it: under a new id, with the surname in capitals,
// and with different accents and spacing.
pub fn reindexed(record: Record, id: Id) -> Record {
  surname = " {unicode.upper(record.surname).replace("E", "É")}"
  Record { ..record, id, given_names: record.given_names.replace(" ", "  "), surname }
}
