#!/usr/bin/env python3
"""Releases apps that import the package.

An app's release proves some of the package's claims again, and can refuse one that `stet prove`
accepts here. That takes over a minute, so the gate doesn't run this.
"""

import sys
import tempfile
from pathlib import Path

sys.path.insert(0, str(Path(__file__).resolve().parent.parent / "test"))
from apps import new_app, stet

ONE_SEARCH = """\
import family/genwatch { History, Search, Watch }

fn main() {
  genwatch.with_watcher(watcher => {
    watch = Watch {
      search: Search { name: "a" },
      interval: 24h,
      queries: [_ => :found([])],
      notify: _ => :delivered,
      save: _ => :saved,
    }

    watcher.add(watch, History())
    for run in watcher.run_due() { Console.print("{run}") }
  })
}
"""

for main in [ONE_SEARCH]:
    with tempfile.TemporaryDirectory() as folder:
        new_app(folder, main)
        stet(folder, "release")
