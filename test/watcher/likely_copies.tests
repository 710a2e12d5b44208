// Tests how a watcher counts likely copies, and releases them.

import genwatch {
  Archive, History, Query, Record, ReleaseError, Search, Watch, Watcher, baptism, with_watcher,
}
import tasks
import ./helpers {
  FakeMail, FakeShelf, Mail, Shelf, county, daily, from_parish, parish, restart, run_for,
  seconds_since, with_slow_store,
}
import ../../src/sample_records as sample { index, register, transcript }

with genwatch, Mail = FakeMail {}, Shelf = FakeShelf {}

fn holding_back(take queries: List<Query>) -> Watch {
  Watch { ..daily("Hales", queries), search: sample.hales }
}

test "a run counts the likely copies that it's the first to list, even after a restart" {
  vaguer = Record { ..index, id: "6", given_names: "Wm" }
  Archive.script("parish.example", [
    :records([index, transcript, register]),
    :records([index, transcript, register]),
    :records([
      Record { ..index, place: "Leeds" },
      Record { ..transcript, place: "Whitby" },
      vaguer,
    ]),
  ])

  expected = [
    "Hales: reported 1 record; held back 2 likely copies",
    "Hales: nothing new",
    "Hales: reported 1 record; held back 1 likely copy",
  ]
  for line in expected {
    with_watcher(watcher => {
      watcher.add(holding_back([parish()]), History.from_json(Shelf.saved))
      expect watcher.run_due().map(run => "{run}") == [line]
    })

    _ = tasks.sleep(24h)
  }
}

test "a copy of a report that bounced is reported, and the original then comes as a fuller one" {
  Archive.script("parish.example", [
    :records([register]),
    :fail_with("closed"),
    :records([register]),
  ])
  Archive.script("county.example", [:records([transcript])])
  with_watcher(watcher => {
    watch = holding_back([parish(), county()])
    watcher.add(Watch { ..watch, notify: _ => :not_delivered("bounced") }, History())
    expect watcher.run_due().map(run => "{run}") == ["Hales: the notice wasn't delivered: bounced"]

    kept = watcher.remove("Hales") else panic("it was added")
    expect kept.likely_copies == [] and History.from_json(Shelf.saved) == kept
    watcher.add(watch, kept)
    expect run_for(edit watcher, 49h).map(run => run.outcome) == [:reported(1), :reported(1)]
  })

  log = History.from_json(Shelf.saved).reports
  expect log.map(report => report.record) == [transcript, register]
  expect log.map(report => report.fuller_copy_of) == [none, transcript]
}

test "a record whose id and spelling change at once is told again, unless it's a likely copy" {
  holds_back_copies = each(false, true)
  search = Search {
    name: "Hales",
    surnames: ["Smith"],
    variants: [["Smith", "Smyth"]],
    holds_back_copies,
  }

  Archive.script("parish.example", [
    :records([baptism("1", "Ann", "Smith")]),
    :records([baptism("9", "Ann", "Smyth")]),
  ])

  second = if holds_back_copies {
    "nothing new; held back 1 likely copy"
  } else {
    "reported 1 record"
  }

  expect restart(() => Watch { ..from_parish(), search }, 25h)
    == ["Hales: reported 1 record", "Hales: {second}"]
}

fn Watcher.list_transcript(edit self) {
  Archive.script("parish.example", [:records([register, transcript])])
  @add(holding_back([parish()]), History())
  expect @run_due().map(run => run.new_likely_copies) == [1]
}

fn saved_copies() -> List<Record> {
  History.from_json(Shelf.saved).likely_copies.map(held => held.record)
}

test "a release is saved at once, and the next run reports the copy with no note" {
  with_watcher(watcher => {
    watcher.list_transcript()
    before = copy watcher.history("Hales")
    expect watcher.release("Hales", "county", "7") fails :not_listed
    expect watcher.release("Hales", "parish", each("1", "9", "")) fails :not_listed
    expect watcher.release("Wards", "county", "9") fails :unknown_search
    expect watcher.history("Hales") == before

    for _ in 0..2 { Shelf.put.answer_next(:failed) }
    expect watcher.release("Hales", "county", "9") fails :not_saved("no reply")
    expect watcher.history("Hales")?.likely_copies == before?.likely_copies

    watcher.release("Hales", "county", "9")
    expect watcher.release("Hales", "county", "9") fails :not_listed
  })

  expect saved_copies() == []
  with_watcher(watcher => {
    watcher.add(holding_back([parish()]), History.from_json(Shelf.saved))
    expect watcher.run_due() == []
    expect run_for(edit watcher, 49h).map(run => "{run}")
      == ["Hales: reported 1 record", "Hales: nothing new"]
  })

  expect "{History.from_json(Shelf.saved).reports[1]}"
    == "Wm Hail, baptism, 1843-03-12, Whitby, Yorks (county 9): not seen before, surname matches Hale"
}

test "a release whose save seemed to fail is undone, even if that save lands" {
  with_watcher(watcher => {
    watcher.list_transcript()
    Shelf.next_save = each(:lost, :reply_lost, :lands_late)
    expect watcher.release("Hales", "county", "9") fails :not_saved(_)
    if Shelf.on_its_way is some(history) { _ = Shelf.put("Hales", copy history) }
    expect saved_copies() == [transcript] and History.from_json(Shelf.saved).released == []
    expect run_for(edit watcher, 25h).map(run => "{run}") == ["Hales: nothing new"]
  })
}

test "each of a release's saves is given up at the watch's time limit" {
  with_watcher(watcher => {
    watcher.list_transcript()
    kept = watcher.remove("Hales") else panic("it was added")
    watcher.add(Watch { ..with_slow_store(holding_back([parish()]), 1h), timeout: 20s }, kept)
    start = Clock.now()
    expect watcher.release("Hales", "county", "9") fails :not_saved("too slow")
    expect seconds_since(start) == 40
  })
}

test "each refused release is explained" {
  errors: List<ReleaseError> = [:unknown_search, :not_listed, :not_saved("full")]
  expect errors.map(error => "{error}") == [
    "no search with that name is being watched",
    "the record isn't listed as a likely copy",
    "the release wasn't saved: full",
  ]
}
