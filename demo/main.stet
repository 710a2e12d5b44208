// Watches for Müllers born in Whitby in the 1840s, for three seconds. The history is kept in
// tmp/mullers.json, so a second run reports nothing.

import genwatch { Archive, History, Notice, Search, Watch }
import io
import tasks
import ./registers { Registers }

const history_file: Path = "tmp/mullers.json"

fn main() {
  io.make_folders("tmp")
  with Archive = Registers {} { tasks.limit_waits(3.5s, watch_mullers) }
}

fn watch_mullers() {
  search = Search {
    name: "Whitby Müllers",
    surnames: ["Müller", "Mueller"],
    born: genwatch.decade(1840),
    places: ["Whitby"],
  }

  genwatch.with_watcher(watcher => {
    watch = Watch {
      search,
      interval: 1s,  // A real app would wait a day or a week.
      queries: [
        wanted => Archive.search("parish.example", wanted),
        wanted => Archive.search("county.example", wanted),
      ],
      notify: print_notice,
      save: save_history,
    }

    watcher.add(watch, load_history())
    watcher.run(on_run: run => Log.line("{run}"))
  })
}

// Only a missing file means a new search. Starting again after any other failure would repeat
// every report.
fn load_history() -> History {
  saved = io.read(history_file) catch io.Error { reason: :missing, .. } { return History() }
  History.from_json(saved)
}

fn save_history(history: History) -> genwatch.Saving {
  io.save(history_file, history.to_json()) catch e { return :not_saved("{e}") }
  :saved
}

// `Console.print` wouldn't say if the output was lost. A write that fails may have been partly
// done.
fn print_notice(notice: Notice) -> genwatch.Delivery {
  lines = notice.reports.map(report => "New: {report}\n")
  io.write_stdout(lines.join("")) catch e { return :unknown("{e}") }
  :delivered
}
