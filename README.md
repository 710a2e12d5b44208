# genwatch
Family historians save searches for their ancestors, and want to hear when an archive has something new. This Stet package reruns those searches on a schedule. Your app says how to ask each archive, how to tell the user and where to keep each search's history, and the package works out what's new.

It makes the user these promises, within the [limits](#limits) below:
- **You aren't told twice.** A record is recognized when an archive corrects its spelling or renumbers it, or when another archive has a copy.
- **You only hear what you asked for.** Every record that you're told about passes every filter of your search.
- **You don't miss a match.** A notice that surely didn't reach you is sent again.
- **An archive that's down does no harm.** A failed query changes nothing, and doesn't hold back the other archives' news.
- **You can look back.** A log has everything that you've been told, and why.

## A first app
Make a project, add this folder to it as a package, and let the package use the clock and tasks. It reaches no host or file by itself.

```sh
stet new hales tool empty
cd hales
stet add PATH/TO/THIS/FOLDER family/genwatch
echo "  may use Clock, tasks" >> package.stet
```

Replace src/main.stet with this program, which looks for Hales who were born in the 1840s.

```stet
import family/genwatch { Archive, Date, History, Notice, Record, Search, Watch }
import io
import net { Host }

fn main() {
  with Archive = Parish {} { watch_hales() }
}

fn watch_hales() {
  search = Search { name: "Hales", surnames: ["Hale"], born: genwatch.decade(1840) }
  genwatch.with_watcher(watcher => {
    watch = Watch {
      search,
      interval: 24h,
      queries: [wanted => Archive.search("parish.example", wanted)],
      notify: print_notice,
      save: save_history,
      notice_limit: 50,  // Leave this out to get all of a run's reports in one notice.
    }

    watcher.add(watch, load_history())
    for run in watcher.run_due() { Log.line("{run}") }
  })
}

// This stands in for an archive. A real provider would send the search to the host.
shared type Parish {}

Parish is Archive {
  fn search(self, _host: Host, _search: Search) -> Archive.search {
    :found([baptism("1", "Ann", "Hale"), baptism("2", "Tom", "Hale"), baptism("3", "ANN", "HALE")])
  }
}

fn baptism(id: genwatch.Id, given_names: Str, surname: Str) -> Record {
  date = Date { year: 1843, month: 3, day: 12 }
  Record { archive: "parish", id, event: :baptism, given_names, surname, date, place: "Whitby" }
}

// Don't use `Console.print` here, since it doesn't say if the output was lost.
fn print_notice(notice: Notice) -> genwatch.Delivery {
  heading = "{notice.search.name}, {notice.number} of {notice.total}\n"
  io.write_stdout(heading) catch e { return :not_delivered("{e}") }

  // If this fails, some of the reports may have been written.
  lines = notice.reports.map(report => "{report}\n")
  io.write_stdout(lines.join("")) catch e { return :unknown("{e}") }
  :delivered
}

fn save_history(history: History) -> genwatch.Saving {
  io.save("hales.json", history.to_json()) catch e { return :not_saved("{e}") }
  :saved
}

fn load_history() -> History {
  saved = io.read("hales.json") catch io.Error { reason: :missing, .. } { return History() }
  History.from_json(saved)
}
```

Let the app use its history file, and run it.

```sh
stet needs src/main.stet --fix
stet run
```

It prints one notice, and then logs how the run went. The third record is Ann's again, so it isn't reported.

```text
Hales, 1 of 1
Ann Hale, baptism, 1843-03-12, Whitby (parish 1): not seen before, surname matches Hale, born 1840 to 1849
Tom Hale, baptism, 1843-03-12, Whitby (parish 2): not seen before, surname matches Hale, born 1840 to 1849
"Hales: reported 2 records"
```

If you run it again, it prints nothing until the search is due a day later, and then it logs "Hales: nothing new". To ship the app, run `stet release`. That writes out/main, and takes a couple of minutes the first time.

demo/ is a second app, which keeps watching two archives as they change. Run it from this folder with `stet run demo/main.stet`.

## Going further
| To | Do this |
|-|-|
| Keep watching | Call `watcher.run(on_run: run => Log.line("{run}"))`, which goes on until its task is canceled. |
| Run from cron | Call `watcher.run_due()`, as above. Make the interval a little shorter than cron's, or a call that comes a moment early skips a run. |
| Search several archives | Give the watch a query for each. They run together and share their notices. |
| Filter | Set `surnames`, `given_names`, `born`, `places` or `events`. A record has to pass all that are set, and passes a list by matching any item. "Mary Ann" finds Mary Jane Ann, and "Whitby, Yorkshire" finds "St Mary, Whitby, Yorkshire". |
| Edit a search | Call `watcher.remove(name)` between runs, and add the search again with the history that's returned. |
| See what was reported | Call `watcher.history(name)`. Its `reports` are the log. |
| Test your app | Write `with genwatch`, and give the fake archives a script. See genwatch.fakes and demo/main.tests. |

### Repeats
Two records are the same if they have the same archive and id. They're also the same if they have the same *details*, which are the event, date, place and name, ignoring case, accents, spacing and punctuation. But namesakes are different people if their years of birth are more than one apart, so set `birth_year` wherever a record gives one or an age.

When a reported record comes back with a new id, spelling or year of birth, that form is kept among the history's `repeats`. So a record can be followed through many corrections. NOTES.md has the exact rules, here and below.

### Notices
With a `notice_limit` of 50, a run that has 120 new reports sends notices of 50, 50 and 20, one after another. Each call of a query, the store or the notifier gets the watch's whole `timeout`, which is a minute by default.

Each notice is saved just before it's sent. If that save fails or the notifier returns `:not_delivered`, its reports are withdrawn from the log, and the next run that finds them tries again. If the notifier returns `:unknown`, or the app crashes, they stay in the log with `is_confirmed` false and are never sent again, so show those to the user somewhere.

The first notice that fails ends the run, and so does stopping the watcher. The later records wait for the next run. The result then reads like "the notice wasn't delivered: down; reported 100 records before that", and that number is `run.reported_before_failure`.

### Variants and likely copies
Archives word things differently, so one baptism may come three times:

| Archive and id | Name | Date | Place |
|-|-|-|-|
| parish 1 | William Hale | 1843-03-12 | St Mary, Whitby, Yorkshire |
| county 9 | Wm Hail | 1843-03-12 | Whitby, Yorks |
| index 5 | William Hale | 1843 | Yorkshire |

This search finds all three, and only reports the first:

```stet
const hales = Search {
  name: "Hales",
  surnames: ["Hale"],
  variants: [["Hale", "Hail"], ["William", "Wm"], ["Yorkshire", "Yorks"]],
  holds_back_copies: true,
}

fn review_hales(edit watcher: genwatch.Watcher) {
  // This logs "Hales: reported 1 record; held back 2 likely copies", from `run.new_likely_copies`.
  for run in watcher.run_due() { Log.line("{run}") }

  history = watcher.history("Hales") else return
  for held in history.likely_copies {
    Console.print("{held.record} is taken for {history.reports[held.report].record} since {held.at}")
  }

  // The county's record is someone else's after all, so the next run that finds it reports it.
  watcher.release("Hales", "county", "9") catch e { Log.line("{e}") }
}
```

**Variants** are groups of names or places that stand for each other. With `["Polly", "Mary Ann"]`, the filter "Polly" finds Sarah Mary Ann, but not Mary Jane Ann.

**A likely copy** is a match that agrees with an earlier report, and says nothing more. If the search sets `holds_back_copies`, such a match is listed in the history and isn't reported. That's only a guess, so each run judges it afresh, and the user can overrule it with `watcher.release`.

**A fuller copy** is reported. Had the index's record come in an earlier run, the parish's report would end with the note "may be a fuller copy of William Hale, baptism, 1843, Yorkshire (index 5)".

## What's proved, and what's only tested
The proofs are about one run of a search, from its archives' answers to its notices. They hold unless the run panics or runs out of memory, and they trust Stet's own libraries.

**You aren't told twice.** It's proved that a run never reports a record with the archive and id of an earlier report or repeat. Nor does it report one with the same details, unless a year of birth tells them apart. A chain of corrections from an earlier run's report is followed however long it is, and nothing that's been learned is forgotten, even when a notice fails or the history is saved and read back.

It's also proved that retyping a name with the same letters doesn't change a record's details. That case, accents and spacing don't change the letters is only tested, on every Unicode character. So is keeping different names apart.

**You only hear what you asked for.** It's proved that every record in a notice came from an archive in that run, passes every filter, and has a true reason for each. Splitting given names and places into their parts is only tested.

**You don't miss a match.** It's proved that once a run's notices are delivered, each match is in the log, is the same record as a report or a repeat, or is listed as a likely copy. A run only makes a record a repeat by its id, or by its details and a year of birth that fits. The records of a notice that wasn't delivered or wasn't begun are left unseen, so they can be tried again. A run checks for a stop before it begins each notice, but that the check notices a stop in time is only tested.

**An archive that's down does no harm.** It's proved that a query which fails or is cut short adds nothing to the history. If every query fails, nothing is changed, saved or sent.

**You can look back.** It's proved that a notice is only sent once it's been saved. The log gains just the reports that you may have been told of, and loses none from earlier runs.

**Notices keep to your limit.** It's proved that no notice is empty or over the limit, that they're numbered in order, that none follows a failure, and that splitting the reports loses none. That a run finds the same news with a limit as without one is only tested.

**A guess is a fair one.** It's proved that a record is only held back as a likely copy if you asked for that, you haven't released it, and it agrees with a report in the log or with one of that report's repeats. So one guess never leads to another. A release that succeeds has been saved, and no run undoes it. A fuller copy's note names an earlier report that agrees with it. Which parts of the names are compared is only tested, and so is finding every likely or fuller copy.

The rest is only tested:
- Generated runs are compared with plain models of the rules for filters, repeats and likely copies. That covers the order of the reports, and which form of a record is chosen.
- The watcher's tests cover its schedules, time limits, stops and counts. They check that it keeps searches apart, and passes answers, notices and histories on unchanged. They include many runs in a row, with lost calls, failed saves, crashes and restarts.
- The scripts in test/ check on the real clock that a large search lets others run. They also run the first app, both as it's shown and with its output on a full disk.
- slow/release.py checks that apps can be released. Run it after changing a claim, since an app's release can refuse one that passes here.

## Limits
### A new person can be hidden
A record that's taken for a repeat is never reported, and a repeat can't be released. It only shows among the history's `repeats`.
- Namesakes with the same details count as one if their years of birth are close or missing.
- A twin who was first transcribed as John, like her brother, stays hidden when she's corrected to Joan.
- So do people whose given names couldn't be read. "? Hale" and a Hale with no given name, baptized on one day in one place, stay one record when they're filled in as John and Mary.
- A copy with no year of birth may repeat a father, and later be given his son's year. That year then counts as the father's, so a son who hasn't been reported yet is hidden.
- An id that an archive gives to someone else is taken for a correction. To avoid that, change the archive's name in your records when it renumbers them.

A likely copy may be someone else too. The index's William Hale of 1843 could be any in Yorkshire, so look through the list now and then.

### A record can be told twice
- A record whose id and letters change at once, as from Smith to Smyth, is told again unless some answer ties the two together. Making them variants only prevents that if likely copies are on too.
- A copy with another id and a badly misread age is told again.
- A record isn't followed while it's outside the search and unreported. If two copies of it are then corrected differently, both are told.
- A copy isn't held back if its place adds "England", or if its given names don't agree part by part. So "Wm" isn't a copy of "William Henry", and nor is Polly of Mary Ann.

### Filters are literal
- Only commas divide a place, so "Whitby" misses "Whitby (St Mary)" and "Whitby; Yorkshire". To find such a spelling, make it a variant of "Whitby".
- There are no wildcards. "Sm?th" finds "Smth", and misses Smith and Smyth.
- An initial can join up with a given name, so "Louisa" finds "Louis Henry A."

### A notice can be late or lost
- A record that the notifier always refuses holds up all those after it, until it's accepted.
- A crash can leave one notice unconfirmed, and that one may never have been sent. A restart does the same to a failed notice whose withdrawal couldn't be saved.
- A stop can leave a notice unconfirmed too, since one that's under way only gets four more seconds to be both saved and sent. A save of three seconds and a mailer of two may not fit.
- One search's many notices delay the others' next runs, since the watcher waits for all the searches that it has started.
- Eight searches run at once. If eight hang, and each call of `run_due` is stopped before they time out, a ninth never runs, and no result says so. Raise `max_at_once`, or shorten `timeout`.

### Large searches are slow
- A run's time grows with its answers and its history. A million records take about ten seconds and a few gigabytes.
- The whole history is built and saved for each notice. With a limit of 100, 2,050 records take a tenth of a second, and 40,000 take 45 seconds. With a limit of 1, 5,000 take a minute.
- Many thousands of namesakes are slow, since each may be compared with all the others. With likely copies on, 100,000 different people with a copy of each take about three seconds, but 3,000 namesakes in one census with a copy of each take six.
- A long list in a filter slows every run. With 600 places, 100,000 records take about half a minute.
- Other searches and tasks carry on meanwhile, apart from a few steps that can't be interrupted, such as `to_json` or freeing a history. The longest takes about 0.15 seconds for 300,000 records, and can take over a second for a million, so leave room for that in a very short time limit.
- A stop doesn't abandon a run's work, which can take over a minute for 50,000 namesakes. From five seconds after the stop, that work holds up other tasks.

### Some things are up to your app
- Nothing here can check that your `save` is durable, or that your notifier's result is true. Let only one watcher use a history at a time.
- A blank id, an interval that isn't positive, a `notice_limit` below 1 or a watch with no query causes a panic, which ends every search. So have your provider check an archive's ids with `Id.of`.
- A saved history is refused if it's cut short or has a field that this version doesn't know. Damage that leaves it valid, such as a changed letter in a name, isn't noticed.
