// Tests adding, editing and removing searches.

import genwatch { Archive, BadVariant, History, NameTaken, Search, Watch, baptism, with_watcher }
import ./helpers {
  FakeMail, FakeShelf, Mail, Shelf, ann, county, daily, from_parish, hales, parish, run_for, tom,
}

with genwatch, Mail = FakeMail {}, Shelf = FakeShelf {}

test "a search can be edited without repeating what it has reported" {
  Archive.script("parish.example", [:records([ann, baptism("3", "Sam", "Hall")])])
  with_watcher(watcher => {
    watcher.add(from_parish(), History())
    expect watcher.add(daily("Hales", [county()]), History()) fails NameTaken { name: "Hales" }
    _ = watcher.run_due()

    kept = watcher.remove("Hales") else panic("it was added")
    expect watcher.remove("Hales") is none and watcher.history("Hales") is none
    watcher.add(Watch { ..daily("", [parish()]), search: Search { name: "anyone" } }, kept)
    _ = run_for(edit watcher, 25h)
  })

  expect Mail.inbox == ["Hales: Ann", "anyone: Sam"]
}

test "removing one search returns its own history, and leaves the others'" {
  with_watcher(watcher => {
    watcher.add(daily("Hales", [_ => :found([ann])]), History())
    watcher.add(daily("hales", [_ => :found([tom])]), History())
    watcher.add(daily("none", [_ => :found([])]), History())
    _ = watcher.run_due()

    removed = watcher.remove("hales") else panic("it was added")
    expect removed.reports.map(report => report.record) == [tom]
    expect watcher.history("Hales")?.has_seen(ann) == true
    expect watcher.history("none")?.has_seen(ann) == false
    expect run_for(edit watcher, 25h).map(run => run.name) == ["Hales", "none"]
  })
}

fn with_variants(name: Str, take groups: List<List<Text>>) -> Watch {
  Watch { ..daily(name, [_ => :found([ann])]), search: Search { ..hales, name, variants: groups } }
}

test "a search with a key in two groups or a blank variant is refused, and the others carry on" {
  with_watcher(watcher => {
    watcher.add(with_variants("Hales", [["Ann", "ANN", "Nan"], ["Tom"], []]), History())
    expect watcher.add(
      with_variants("Jos", [["John", "Jo"], ["Joan", "JO"]]),
      History(),
    ) fails BadVariant { search: "Jos", variant: "JO", problem: :in_two_groups }

    blank = each("", " ", "?")
    expect watcher.add(
      with_variants("Jos", [["John", "Jo"], [blank, "Joan"]]),
      History(),
    ) fails BadVariant { search: "Jos", problem: :blank, .. }
    expect watcher.run_due().map(run => "{run}") == ["Hales: reported 1 record"]
  })
}
