# genwatch
A Stet package that reruns saved searches of genealogy archives on a schedule, and tells the user only about records that are new. When an archive corrects a spelling or renumbers a record, or another archive has a copy of it, the record is recognized and isn't reported again. It can also hold back copies that archives word differently.

## A first app
Make a project, add this folder to it as a package, and let the package use the clock and tasks. It reaches no host or file by itself.

```sh
stet new hales tool empty
cd hales
stet add PATH/TO/THIS/FOLDER family/genwatch
echo "  may use Clock, tasks" >> package.stet
```

Replace src/main.stet with this program, which looks for Hales who were born in the 1840s.

```stet
import family/genwatch { Archive, Date, History, Notice, Record, Search, Watch }
import io
import net { Host }

fn main() {
  with Archive = Parish {} { watch_hales() }
}

fn watch_hales() {
  search = Search { name: "Hales", surnames: ["Hale"], born: genwatch.decade(1840) }
  genwatch.with_watcher(watcher => {
    watch = Watch {
      search,
      interval: 24h,
      queries: [wanted => Archive.search("parish.example", wanted)],
      notify: print_notice,
      save: save_history,
      notice_limit: 50,  // Leave this out to get all of a run's reports in one notice.
    }

    watcher.add(watch, load_history())
    for run in watcher.run_due() { Log.line("{run}") }
  })
}

// This stands in for an archive. A real provider would send the search to the host.
shared type Parish {}

Parish is Archive {
  fn search(self, _host: Host, _search: Search) -> Archive.search {
    :found([baptism("1", "Ann", "Hale"), baptism("2", "Tom", "Hale"), baptism("3", "ANN", "HALE")])
  }
}

fn baptism(id: genwatch.Id, given_names: Str, surname: Str) -> Record {
  date = Date { year: 1843, month: 3, day: 12 }
  Record { archive: "parish", id, event: :baptism, given_names, surname, date, place: "Whitby" }
}

// Don't use `Console.print` here, since it doesn't say if the output was lost.
fn print_notice(notice: Notice) -> genwatch.Delivery {
  heading = "{notice.search.name}, {notice.number} of {notice.total}\n"
  io.write_stdout(heading) catch e { return :not_delivered("{e}") }

  // If this fails, some of the reports may have been written.
  lines = notice.reports.map(report => "{report}\n")
  io.write_stdout(lines.join("")) catch e { return :unknown("{e}") }
  :delivered
}

fn save_history(history: History) -> genwatch.Saving {
  io.save("hales.json", history.to_json()) catch e { return :not_saved("{e}") }
  :saved
}

fn load_history() -> History {
  saved = io.read("hales.json") catch io.Error { reason: :missing, .. } { return History() }
  History.from_json(saved)
}
```

Let the app use its history file, and run it.

```sh
stet needs src/main.stet --fix
stet run
```

It prints one notice, and then logs how the run went. The third record is Ann's again, so it isn't reported.

```text
Hales, 1 of 1
Ann Hale, baptism, 1843-03-12, Whitby (parish 1): not seen before, surname matches Hale, born 1840 to 1849
Tom Hale, baptism, 1843-03-12, Whitby (parish 2): not seen before, surname matches Hale, born 1840 to 1849
"Hales: reported 2 records"
```

If you run it again, it prints nothing until the search is due a day later, and then it logs "Hales: nothing new". To ship the app, run `stet release`. That writes out/main, and takes a couple of minutes the first time.

demo/ is a second app, which keeps watching two archives as they change. Run it from this folder with `stet run demo/main.stet`.

## Going further
| To | Use |
|-|-|
| Search several archives | One query for each. They run together and share their notices, and one that fails doesn't hold back the others' news |
| Filter | `surnames`, `given_names`, `born`, `places` and `events`. A record has to pass all that are set, and passes a list by matching any item. A given name or a place may leave out some of the record's parts, so "Mary Ann" finds Mary Jane Ann, and "Whitby, Yorkshire" finds "St Mary, Whitby, Yorkshire". |
| Match other spellings | `variants`, such as `[["Müller", "Mueller"]]`. See below |
| Hear only of copies that say more | `holds_back_copies`, and `watcher.release` to overrule it. See below |
| Keep each notice short | `notice_limit`. See below |
| Run from your own loop or from cron | `watcher.run_due()`. Searches can be added and removed between calls. Make the interval a little shorter than cron's, or a call that comes a moment early skips a run |
| Edit a search | `watcher.remove(name)`, and add it again with the history that's returned |
| See what was reported and why | `watcher.history(name)`. Its `reports` are the log, and its `repeats` are the new spellings, ids and years of birth that were held back |
| Test your app | `with genwatch`, and then `Archive.script(host, [:records([ann]), :hang, :records([respelled(ann, "Hail")])])`. See genwatch.fakes and demo/main.tests |

**The same record** is one with the same archive and id, or the same event, date, place and name, ignoring case, accents, spacing and punctuation. But namesakes are different people if their years of birth are more than one apart, so set `birth_year` wherever a record gives one or an age. Once a record has been reported, each correction is remembered, so it can be followed through many. NOTES.md has the exact rules. They have these limits:
- Namesakes with close or missing years of birth count as one. The second is listed among the repeats.
- A copy with another id and a badly misread age is told again.
- A record whose id and letters change at once, as from Smith to Smyth, is told again unless some answer ties the two together. Matching by sound would hide twins such as John and Joan.
- A copy with no year of birth may repeat a father, and later be given his son's year under its id. That year then counts as the father's, so a son who hasn't been reported yet is hidden.
- A record isn't followed while it's outside the search and unreported. If two copies of it are then corrected differently, both are told.
- An id that an archive gives to someone else is taken for a correction, so the newcomer is held back. To avoid that, change the archive's name in your records when it renumbers them.

**A notice is sent at most once.** Its reports are saved before it's sent. If that save fails or the notifier returns `:not_delivered`, they're withdrawn, and found again at the next run. If the notifier returns `:unknown`, or the app crashes, they stay in the log with `is_confirmed` false, so show those to the user somewhere. Let only one watcher use a history at a time.

**A long notice is sent in parts** if the watch has a `notice_limit`, which is a whole number from 1 up. With 50, a run that has 120 new reports sends notices of 50, 50 and 20, one after another and in the order that one notice would have had. Each has its `number` and the run's `total`, and gets the watch's whole time limit. Repeats and likely copies take no room. The run has one result, "reported 120 records". The limit isn't kept in the history, so you can change it when you add the search again.

Each notice is saved just before it's sent. The first that isn't saved and delivered ends the run, with that failure as its result, and a stop ends it before any notice that hasn't begun to be saved, even the first. The result then counts what was delivered, in `run.reported_before_failure`, and reads like "the notice wasn't delivered: down; reported 100 records before that". The earlier notices stay in the log, and the later ones' records are reported by the next run that finds them. So a crash leaves at most one notice unconfirmed.

## Variants and likely copies
One baptism may come three times:

| Archive and id | Name | Date | Place |
|-|-|-|-|
| parish 1 | William Hale | 1843-03-12 | St Mary, Whitby, Yorkshire |
| county 9 | Wm Hail | 1843-03-12 | Whitby, Yorks |
| index 5 | William Hale | 1843 | Yorkshire |

This search finds all three, and only reports the first:

```stet
const hales = Search {
  name: "Hales",
  surnames: ["Hale"],
  variants: [["Hale", "Hail"], ["William", "Wm"], ["Yorkshire", "Yorks"]],
  holds_back_copies: true,
}

fn review_hales(edit watcher: genwatch.Watcher) {
  // This logs "Hales: reported 1 record; held back 2 likely copies", from `run.new_likely_copies`.
  for run in watcher.run_due() { Log.line("{run}") }

  history = watcher.history("Hales") else return
  for held in history.likely_copies {
    Console.print("{held.record} is taken for {history.reports[held.report].record} since {held.at}")
  }

  // The county's record is someone else's after all, so the next run that finds it reports it.
  watcher.release("Hales", "county", "9") catch e { Log.line("{e}") }
}
```

**Variants** are compared by their keys. In filters, a record's surname, or one or more neighbouring parts of its given names or place, may stand for any name in its group, and the reason still quotes the filter's item. So with `["Polly", "Mary Ann"]`, "Polly" finds Sarah Mary Ann, but not Mary Jane Ann. `watcher.add` fails with a `BadVariant` that names the variant if a key is in two groups or a variant has no letters or digits. Other searches carry on.

**Likely copies** are only held back if the search sets `holds_back_copies`. A match that isn't a repeat is then a likely copy of the first report whose record, or one of whose repeats, it agrees with in all of these:
- The event is the same.
- The full names have the same key, or else the surnames, and the given names part by part, are equal or variants.
- Its date is that date, or just that date's month or year.
- Its place, used as a filter, would find that place.

It must also have no year of birth, or one within one of a year that's known for the report. A record with no date, given name or place is never a likely copy. A run takes its new matches fullest first, and its reports have that order: by the more exact date, then more parts in the place, then having a year of birth, and then the answers' order.

The history lists a likely copy once for its archive and id, with its report and the time when it was first held back, until it's reported, released or made a repeat. It's only a guess, so nothing is learned from it, and each run that finds it judges it afresh.

**A fuller copy** is reported. Had the index's record come in an earlier run, the parish's would have it as its `fuller_copy_of`, and would read:

> William Hale, baptism, 1843-03-12, St Mary, Whitby, Yorkshire (parish 1): not seen before, surname matches Hale; may be a fuller copy of William Hale, baptism, 1843, Yorkshire (index 5)

**A release** is saved at once, and that id is never again a likely copy or marked as a fuller one. If the record isn't listed or the save fails, `release` fails with a `ReleaseError`, and the list stays as it was. Like `add`, it's called between calls of `run_due`, or after `run` has been stopped.

These guesses have limits:
- A vague record may be someone else's. The index's William Hale of 1843 could be any in Yorkshire, so look through the list now and then.
- An added "England" makes a place fuller, so a copy with "Whitby, Yorks, England" is reported.
- Given names have to agree part by part, so "Wm" isn't a copy of "William Henry", and nor is Polly of Mary Ann.

## What's proved
Most of these are about the step that turns one run's answers into its notices. They hold for runs that don't panic or run out of memory, and take the claims of Stet's own libraries as given.

The rules compare names and places by their *keys*, which leave out case, accents, spacing and punctuation. That different names get different keys is only tested, and so is splitting names and places into parts. A record's *details* are its event, its date and the keys of its full name and place.

**No repeats**
- A record is never reported if it has the archive and id of an earlier report or repeat, even one from the same run. Those are compared exactly.
- Nor is it reported if it has the details of one, unless it's a namesake: it has a year of birth, at least one is known for that report, and each of those is more than a year from its own.
- Nor is it reported if a chain of records leads to it from an earlier run's report or repeat. The chain may be of any length, and use this run's answers and the records of failed notices. Each link has the id of the one before it, or has its details and either no year of birth or one that's at most a year from that one's.
- When a known record comes back with a new id, spelling or year of birth, that's learned, even if the notice fails. A new match whose notice fails has its id, spelling and year remembered too, unless it was taken for a likely copy. No run forgets these, and each repeat has the time of the run that learned it.
- Besides reports and repeats, a history only keeps likely copies, released records, and records with the id of a report or a repeat that was left out because its notice wasn't sent.
- A history that's written by `to_json` is read back by `from_json` with the same log, repeats, likely copies, releases and records of failed notices, and has seen the same records.

**Names**
- Retyping part of a name keeps its key if that part keeps its letters, whatever stands around it. A record keeps its details if its names and place keep their letters. Which letters each character has is only tested.

**Failed queries**
- A query's records count only if it returned them without being cut short by its time limit or a stop.
- A failed query adds nothing. Every new report is a record from that run's answers, and every new repeat is from those or from the answers of a run whose notice failed.
- If every query failed or timed out, the history is unchanged, and nothing is saved or sent.

**Filters and the log**
- Every record in a notice satisfies every filter of its search. It has a reason for each filter, and each reason is true. A given name or a place matches if its key is made of those of some of the record's parts, in order, where a variant may replace one part or several neighbours.
- If a record's given names or place are spelled as a variant, it matches every name in that group.
- The check of a search's variants fails just when a key is in two groups or is empty. Otherwise two keys are variants just when they share a group.
- A notice is only sent after its reports were saved. The log then gains exactly those reports, unless the notice wasn't delivered, and never loses an entry.
- Unless a save fails, a run with an answer ends with the same history that it last saved. Even if one fails, the last save that it tries has the log that it ends with, so it always tries to withdraw a notice that surely wasn't sent.

**Notices in parts**
- No notice is empty or has more reports than the limit, and each is full except perhaps the last. With no limit, a run sends at most one, which is 1 of 1.
- A run's notices are numbered from 1 and give the same total. None is sent after a save has failed, or after a notice that may not have been delivered. The log that's saved before a notice ends with that notice.
- Before it saves a notice, even the first, a run checks for a stop, and only goes on if there's been none. That the check notices a stop is only tested.
- Splitting a run's reports into notices loses nothing. If the result is "reported", the run has sent just the reports that it worked out, in order, and the result counts them all. The history has those reports, confirmed, and the repeats and likely copies that were worked out with them. That a run works out the same with a limit as without one is only tested.

**No missed matches**
- After a run that saved and delivered all its notices, every match in the answers is in the log, is the same record as a report or a repeat, or is a likely copy whose id is listed. That also holds if only the last notice is unconfirmed.
- A run only makes a record a repeat if it has the id of its report or of an earlier repeat of that, or has their details and no year of birth that tells them apart. So once a report has a year, only a shared id or a close year can add another. Repeats in a history that's read from JSON are taken on trust.
- The records of a notice that wasn't delivered, or that the run didn't get to, are left unseen, so the next run that finds them tries again. NOTES.md says how a restart can prevent that.

**Likely copies**
- A record is only held back or listed as a likely copy if its search asks for that and its id hasn't been released. It's a match from the run's answers, and it agrees with a report in the log, or a repeat of that, in event, names, date, place and year of birth. That the names which are compared are the surname and all the given names is only tested, here and for the mark of a fuller copy.
- What a run lists stays true if any of its notices are withdrawn, or if the app crashes between them. Entries that a run doesn't replace, such as those read from JSON, aren't checked again.
- Only reports and repeats are compared with a match, so a likely copy never holds back another record.
- A run takes a copy off the list just when its id has become that of a report or a repeat.
- A report is only marked as a fuller copy if its search asks for likely copies and its id hasn't been released. The mark names an earlier report's record that agrees with it in event, names, date and place.
- A release that succeeds moves one listed copy with that id to the released ones, and has saved that. It leaves the log and the repeats alone, and no run undoes it. One that fails changes only the revision. If its save failed, it then tries to save the history without the release.

## What's only tested
- Case, accents and spacing don't change a character's letters. The tests try the cases and the decomposition of every assigned Unicode character, and every space, invisible character and control character. They also try accents, punctuation, letters such as œ and ø, and that other letters and vowel signs are kept.
- When several forms of a new record come in one run, the first that matches is the one that's reported, and a chain of them makes one report. A record that fits several reports repeats the first, and years are learned by id and then in the answers' order. The log is compared with a plain model, also when notices fail.
- Given names and places are split at just the characters that NOTES.md lists. Filters are compared with every selection of a record's parts.
- That every likely copy is held back and every fuller one is marked, that each names the first report that it could, and that a mark heeds years of birth. So are the order of a notice, the list's times, that it has each id once, and a run's count. Notices and the list are compared with a plain model, through releases, limits, a failure at any notice and turning likely copies off and on.
- A failed run's count of the reports that it delivered.
- That after a notice fails partway through a run, the same answers bring just the rest of its reports, in the same order. Runs with a limit are also compared with the same runs without one.
- The watcher's part: that it refuses bad variants and a limit below 1, asks each query, hands the notice and the history to your actions unchanged, and keeps each search's history apart.
- Schedules, time limits and stopping. Only the sum that says whether a search is due is proved.
- Many runs in a row, with bounced notices, failed saves and restarts, and a simulation of lost calls and crashes.
- That a large search lets the others run, which is tested on the real clock with thirteen kinds of large run.
- That the demo and the first sample above don't confirm a notice when their output is on a full disk.
- That an app can be released. Its release proves some of the package's claims again, which takes a minute or two the first time, and can refuse one that passes here. So after a change, run slow/release.py, which releases the samples above in new projects.
- A history is refused if it's cut short or has a field that this version doesn't know. Damage that leaves a valid history, such as a changed letter in a name, isn't noticed.

An id that's blank, an interval that isn't positive, a `notice_limit` below 1 and a watch with no query cause a panic, which ends every search. So have your provider check an archive's ids with `Id.of`. Nothing here can check that your `save` is durable, or that your notifier's result is true.

The time of a run grows with the size of its answers and its history. A million records take about ten seconds and a few gigabytes. Many thousands of reports that share their details are slower, since a record may be compared with each.

Meanwhile the other searches and your app's own tasks carry on, apart from a few single steps, such as freeing a history or `to_json`. The longest takes about 0.15 seconds for 300,000 records, and can take over a second for a million, so leave room for that in a very short time limit. A stop waits for the work to end, and from five seconds after the stop that work holds up other tasks.

With a limit, the whole history is built and saved for each notice, so the time grows with its size times the number of notices. With a limit of 100, 2,050 records take a tenth of a second, and 40,000 take 45 seconds. With a limit of 1, 5,000 take a minute.

With likely copies on, 100,000 records with a copy of each take about three seconds. A match is compared with each report and repeat that has its event, its year and a name like its own, so that's quadratic too: 3,000 namesakes in one census with a copy of each take about six.
