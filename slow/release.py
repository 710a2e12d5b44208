#!/usr/bin/env python3
"""Releases apps that import the package.

An app's release proves some of the package's claims again, and can refuse one that `stet prove`
accepts here. That takes over a minute, so the gate doesn't run this.
"""

import sys
import tempfile
from pathlib import Path

sys.path.insert(0, str(Path(__file__).resolve().parent.parent / "test"))
from apps import new_app, readme_blocks, stet

ONE_SEARCH = """\
import family/genwatch { History, Search, Watch }

fn main() {
  genwatch.with_watcher(watcher => {
    watch = Watch {
      search: Search { name: "a" },
      interval: 24h,
      queries: [_ => :found([])],
      notify: _ => :delivered,
      save: _ => :saved,
    }

    watcher.add(watch, History())
    for run in watcher.run_due() { Console.print("{run}") }
  })
}
"""

# A release only proves what the app reaches, so this calls whatever the samples don't.
EVERYTHING_ELSE = """
fn use_everything() {
  genwatch.with_watcher(watcher => {
    watch = Watch {
      search: hales,
      interval: 24h,
      queries: [search => Archive.search("parish.example", search)],
      notify: print_notice,
      save: save_history,
    }

    watcher.add(watch, load_history())
    review_hales(edit watcher)
    history = watcher.remove("Hales") else return
    for report in history.reports {
      Log.line("{genwatch.name_key(report.record.surname)} {history.has_seen(report.record)}")
    }

    watcher.run(on_run: run => Log.line("{run}"))
  })

  watch_hales()
}
"""

samples = readme_blocks("stet")
everything = "\n".join(samples).replace("{ watch_hales() }", "{ use_everything() }")
assert "use_everything" in everything

for main in [ONE_SEARCH, samples[0], everything + EVERYTHING_ELSE]:
    with tempfile.TemporaryDirectory() as folder:
        stet(new_app(folder, main), "release")
