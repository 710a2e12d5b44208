# genwatch
A Stet package that reruns saved searches of genealogy archives on a schedule, and tells the user only about records that are new. When an archive corrects a spelling or renumbers a record, or another archive has a copy of it, the record is recognized and isn't reported again.

## Using it
Add the package with `stet add PATH/TO/THIS/FOLDER family/genwatch`, and put `may use Clock, tasks` below its entry in package.stet. It reaches no host or file by itself.

```stet
import family/genwatch { Archive, History, Notice, Search, Watch }
import io

fn watch_hales() {
  genwatch.with_watcher(watcher => {
    watch = Watch {
      search: Search { name: "Hales", surnames: ["Hale"], born: genwatch.decade(1840), places: ["Whitby"] },
      interval: 24h,
      queries: [search => Archive.search("parish.example", search)],
      notify: print_notice,
      save: save_history,
    }

    watcher.add(watch, load_history())
    watcher.run(on_run: run => Log.line("{run}"))  // This goes on until its task is canceled.
  })
}

fn print_notice(notice: Notice) -> genwatch.Delivery {
  for report in notice.reports { Console.print("{report}") }
  :delivered
}

fn save_history(history: History) -> genwatch.Saving {
  io.save("hales.json", history.to_json()) catch e { return :not_saved("{e}") }
  :saved
}

fn load_history() -> History {
  saved = io.read("hales.json") catch io.Error { reason: :missing, .. } { return History() }
  History.from_json(saved)
}
```
Your app provides the `Archive` port, which asks a host for all the records that may match a search. demo/ is a whole app with such a provider, which you can run with `stet run demo/main.stet`.

| To | Use |
|-|-|
| Search several archives | One query for each. They run together and make one notice, and one that fails doesn't hold back the others' news |
| Filter | `surnames`, `given_names`, `born`, `places` and `events`. A record has to pass all that are set, and passes a list by matching any item. List variants such as Müller and Mueller yourself |
| Run from your own loop or from cron | `watcher.run_due()`. Searches can be added and removed between calls |
| Edit a search | `watcher.remove(name)`, and add it again with the history that's returned |
| See what was reported and why | `watcher.history(name)`. Its `reports` are the log, and its `repeats` are the new spellings and ids that were held back |
| Test your app | `with genwatch`, and then `Archive.script(host, [:records([ann]), :hang, :records([respelled(ann, "Hail")])])`. See genwatch.fakes and demo/main.tests |

**The same record** is one with the same archive and id, or the same event, date, place and name, ignoring case, accents, spacing and punctuation. Each correction is remembered, so a record can be followed through many. NOTES.md has the cases that this can't settle.

**A notice is sent at most once.** Its reports are saved before it's sent. If the notifier returns `:not_delivered`, they're withdrawn, and found again at the next run. If it returns `:unknown`, or the app crashes, they stay in the log with `is_confirmed` false, so show those to the user somewhere. Let only one watcher use a history at a time.

## What's proved
These are about the step that turns a run's answers into a notice.
- A notice never has a record with the id, or the normalized details, of one that's in the log or earlier in that notice.
- Every record in a notice satisfies every filter of its search.
- If every query failed or timed out, the history is unchanged, and nothing is saved or sent.
- A notice is only sent after its reports were saved. The log then gains exactly those reports, unless the notice wasn't delivered, and never loses an entry.

## What's only tested
- Names that differ only in case, accents or spacing have the same key. The tests try every Unicode character's cases and decomposition, and generated names. The proofs take as given the keys, how a record's details are made from them, how places and given names are split, and the year of birth.
- A record is followed through a chain of corrections, and every other match is reported, with its reasons. The log is compared with a plain model.
- A late answer counts as a timeout, and a failed query adds nothing when another succeeds.
- Schedules, time limits, saving and restarts, including a simulation of lost calls and crashes.

The time of a run grows with the size of its answers and its history. A million records take about ten seconds and a few gigabytes.
