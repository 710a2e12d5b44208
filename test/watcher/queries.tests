// Tests what a watcher asks the archives, and what it makes of their answers.

import genwatch { Archive, History, Record, baptism, reindexed, respelled, with_watcher }
import ./helpers {
  FakeMail, FakeShelf, Mail, Shelf, ann, county, daily, from_parish, hales, notices_sent, parish,
  restart, run_for, tom,
}

with genwatch, Mail = FakeMail {}, Shelf = FakeShelf {}

test "an archive is asked for the saved search" {
  Archive.script("parish.example", [:records([])])
  with_watcher(watcher => {
    watcher.add(from_parish(), History())
    _ = watcher.run_due()
  })

  expect Archive.search.calls.map(call => call.args.search) == [hales]
}

test "a user hears of each match once, however the archives respell it" {
  Archive.script("parish.example", [
    :records([ann, baptism("3", "Sam", "Hall")]),
    :records([respelled(ann, "Hail")]),
    :records([reindexed(respelled(ann, "Hail"), "9"), tom]),
  ])
  Archive.script("county.example", [:records([]), :records([Record { ..ann, archive: "county" }])])

  with_watcher(watcher => {
    watcher.add(daily("Hales", [parish(), county()]), History())
    expect run_for(edit watcher, 73h).map(run => run.outcome)
      == [:reported(1), :nothing_new, :reported(1), :nothing_new]
  })

  expect Mail.inbox == ["Hales: Ann", "Hales: Tom"]
}

test "a repeat has the time of the run that learned it" {
  again = each(respelled(ann, "Hail"), reindexed(ann, "9"), Record { ..ann, birth_year: 1842 })
  Archive.script("parish.example", [:records([ann]), :records([again])])
  with_watcher(watcher => {
    watcher.add(from_parish(), History())
    expect run_for(edit watcher, 25h).map(run => run.outcome) == [:reported(1), :nothing_new]
  })

  history = History.from_json(Shelf.saved)
  [repeat] = history.repeats else panic("the second run learned one repeat")
  expect history.answered_at == repeat.at and repeat.at >= history.reports[0].at + 24h
}

test "a query's own timeout or broken answer is a failed query" {
  with_watcher(watcher => {
    watcher.add(daily("Hales", [_ => :timed_out, _ => :malformed]), History())
    [run] = watcher.run_due() else panic("one search is due")
    expect run.outcome == :no_answer
    expect run.failed_queries
      == [(0, :timed_out), (1, :failed("the archive's answer was malformed"))]
  })
}

test "records whose given names couldn't be read count as one, even once they're filled in" {
  Archive.script("parish.example", [
    :records([baptism("1", "?", "Hale"), baptism("2", "", "Hale")]),
    :records([baptism("1", "John", "Hale"), baptism("2", "Mary", "Hale")]),
  ])

  expect restart(from_parish, 25h) == ["Hales: reported 1 record", "Hales: nothing new"]
  expect notices_sent() == ["1 of 1: parish 1"]
  history = History.from_json(Shelf.saved)
  expect history.reports.size == 1 and history.repeats.size == 3
}

test "a twin who was first transcribed with her brother's name stays hidden" {
  john = baptism("1", "John", "Hale")
  Archive.script("parish.example", [
    :records([john, baptism("2", "John", "Hale")]),
    :records([john, baptism("2", "Joan", "Hale")]),
  ])

  with_watcher(watcher => {
    watcher.add(from_parish(), History())
    expect run_for(edit watcher, 25h).map(run => run.outcome) == [:reported(1), :nothing_new]
    expect watcher.release("Hales", "parish", "2") fails :not_listed
  })
}
