// Checks that a large search doesn't make another one time out.

import genwatch { History, Record, Search, Watch }
import ./samples { baptisms, check, mail, slow, smiths, watch }

pub fn check_all() {
  run_beside_two_others(Search { name: "Smiths", holds_back_copies: true }, smiths(12_000))
  run_beside_two_others(Search { name: "Smiths" }, baptisms(300_000, "Smith"))
}

fn run_beside_two_others(search: Search, take found: List<Record>) {
  expected = [
    "Hales: reported 3 records",
    "Smiths: reported {found.size.with_commas()} records",
    "third: reported 2 records",
  ]

  genwatch.with_watcher(watcher => {
    hales = watch(Search { name: "Hales" }, _ => :found(baptisms(3, "Hale")))
    third = watch(Search { name: "third" }, slow(200ms, baptisms(2, "Hale")))
    watcher.add(Watch { ..hales, notify: _ => mail(200ms), timeout: 1s }, History())
    watcher.add(watch(search, slow(50ms, found)), History())
    watcher.add(Watch { ..third, timeout: 1s }, History())

    lines = watcher.run_due().map(run => "{run}")
    check(lines == expected, "{lines}")
    for name in ["Hales", "Smiths", "third"] {
      history = watcher.history(name) else panic("it was added")
      check(history.reports.all(report => report.is_confirmed), "{name} has unconfirmed reports")
    }
  })
}
