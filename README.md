# genwatch
A Stet package that reruns saved searches of genealogy archives on a schedule, and tells the user only about records that are new. When an archive corrects a spelling or renumbers a record, or another archive has a copy of it, the record is recognized and isn't reported again.

## Using it
Add the package with `stet add PATH/TO/THIS/FOLDER family/genwatch`, and put `may use Clock, tasks` below its entry in package.stet. It reaches no host or file by itself.

```stet
import family/genwatch { Archive, History, Notice, Search, Watch }
import io

fn watch_hales() {
  genwatch.with_watcher(watcher => {
    watch = Watch {
      search: Search { name: "Hales", surnames: ["Hale"], born: genwatch.decade(1840), places: ["Whitby"] },
      interval: 24h,
      queries: [search => Archive.search("parish.example", search)],
      notify: print_notice,
      save: save_history,
    }

    watcher.add(watch, load_history())
    watcher.run(on_run: run => Log.line("{run}"))  // This goes on until its task is canceled.
  })
}

fn print_notice(notice: Notice) -> genwatch.Delivery {
  for report in notice.reports { Console.print("{report}") }
  :delivered
}

fn save_history(history: History) -> genwatch.Saving {
  io.save("hales.json", history.to_json()) catch e { return :not_saved("{e}") }
  :saved
}

fn load_history() -> History {
  saved = io.read("hales.json") catch io.Error { reason: :missing, .. } { return History() }
  History.from_json(saved)
}
```
Your app provides the `Archive` port, which asks a host for all the records that may match a search. demo/ is a whole app with such a provider, which you can run with `stet run demo/main.stet`.

| To | Use |
|-|-|
| Search several archives | One query for each. They run together and make one notice, and one that fails doesn't hold back the others' news |
| Filter | `surnames`, `given_names`, `born`, `places` and `events`. A record has to pass all that are set, and passes a list by matching any item. A given name or a place may leave out some of the record's parts, so "Mary Ann" finds Mary Jane Ann, and "Whitby, Yorkshire" finds "St Mary, Whitby, Yorkshire". List variants such as Müller and Mueller yourself |
| Run from your own loop or from cron | `watcher.run_due()`. Searches can be added and removed between calls. Make the interval a little shorter than cron's, or a call that comes a moment early skips a run |
| Edit a search | `watcher.remove(name)`, and add it again with the history that's returned |
| See what was reported and why | `watcher.history(name)`. Its `reports` are the log, and its `repeats` are the new spellings, ids and years of birth that were held back |
| Test your app | `with genwatch`, and then `Archive.script(host, [:records([ann]), :hang, :records([respelled(ann, "Hail")])])`. See genwatch.fakes and demo/main.tests |

**The same record** is one with the same archive and id, or the same event, date, place and name, ignoring case, accents, spacing and punctuation. But namesakes are different people if their years of birth are more than one apart, so set `birth_year` wherever a record gives one or an age. Once a record has been reported, each correction is remembered, so it can be followed through many. NOTES.md has the exact rules. They have these limits:
- Namesakes with close or missing years of birth count as one. The second is listed among the repeats.
- A copy with another id and a badly misread age is told again.
- A record whose id and letters change at once, as from Smith to Smyth, is told again unless some answer ties the two together. Matching by sound would hide twins such as John and Joan.
- A record isn't followed while it's outside the search and unreported. If two copies of it are then corrected differently, both are told.
- An id that an archive gives to someone else is taken for a correction, so the newcomer is held back. To avoid that, change the archive's name in your records when it renumbers them.

**A notice is sent at most once.** Its reports are saved before it's sent. If that save fails or the notifier returns `:not_delivered`, they're withdrawn, and found again at the next run. If the notifier returns `:unknown`, or the app crashes, they stay in the log with `is_confirmed` false, so show those to the user somewhere. Let only one watcher use a history at a time.

## What's proved
Most of these are about the step that turns one run's answers into a notice. They hold for runs that don't panic or run out of memory, and take the claims of Stet's own libraries as given.

**No repeats**
- A notice never has a record with the id of one that's in the log, was held back as a repeat, or is earlier in that notice. It only has one with the details of those if it has a year of birth, that report has a known year too, and none of the report's years is within one of it.
- Nor does it have one that this run's answers or the records of failed notices link to an earlier run's report or repeat, through a chain of any length. Each link has the id of the one before it, or has its details and either no year of birth or one that's at most a year from that one's.
- Two records have the same id just when their archives and ids are exactly equal. They have the same details just when their events, their dates and the keys of their full names and places are equal.
- When a known record comes back with a new id, spelling or year of birth, that's learned, even if the notice fails. So are those of a new match whose notice fails. No run forgets one, and each repeat has the time of the run that learned it.
- Of the other records that an archive returns, a history only keeps those whose ids a failed notice would have added to it.
- A history that's written by `to_json` is read back by `from_json` with the same log, repeats and records of failed notices, and holds back the same records.

**Names**
- Each character adds its own letters to a key, whatever stands around it. So retyping part of a name keeps its key if that part keeps its letters, and a record keeps its details if its names and place do. Which letters each character has is only tested.

**Failed queries**
- A query's records count only if it returned them without being cut short by its time limit or a stop.
- A failed query adds nothing. Every new report is a record from that run's answers, and every new repeat is from those or from the answers of a run whose notice failed.
- If every query failed or timed out, the history is unchanged, and nothing is saved or sent.

**Filters and the log**
- Every record in a notice satisfies every filter of its search. It has a reason for each filter, and each reason is true. Names and places are compared by their keys, and a given name or a place matches if its key is made of those of some of the record's parts, in order. Splitting them into parts is only tested.
- A notice is only sent after its reports were saved. The log then gains exactly those reports, unless the notice wasn't delivered, and never loses an entry.
- Unless a save fails, a run with an answer ends with the same history that it last saved. Even if one fails, the last save that it tries has the log that it ends with, so it always tries to withdraw a notice that surely wasn't sent.

**No missed matches**
- Unless a save fails or the notice isn't delivered, every match in the answers ends up in the log, has the id of a report or a repeat, or has the details of one and fits its years. Each repeat that a run adds has the id of its report or of an earlier repeat of that, or has their details and fitted the years known until then. So once a report has a year, only a shared id or a close year can add another. Repeats in a history that's read from JSON are taken on trust.
- The records of a notice that wasn't delivered are left unseen, so the next run that finds them tries again. NOTES.md says how a restart can prevent that.

## What's only tested
- Case, accents and spacing don't change a character's letters. The tests try the cases and the decomposition of every assigned Unicode character, and every space, invisible character and control character. They also try accents, punctuation, letters such as œ and ø, and that other letters and vowel signs are kept.
- When several forms of a new record come in one run, the first that matches is the one that's reported, and a chain of them makes one report. A record that fits several reports repeats the first, and years are learned by id and then in the answers' order. The log is compared with a plain model, also when notices fail.
- Given names and places are split at just the characters that NOTES.md lists. Filters are compared with every selection of a record's parts.
- The watcher's part: that it asks each query, hands the notice and the history to your actions unchanged, and keeps each search's history apart.
- Schedules, time limits and stopping. Only the sum that says whether a search is due is proved.
- Many runs in a row, with bounced notices, failed saves and restarts, and a simulation of lost calls and crashes.
- A history is refused if it's cut short or has a field that this version doesn't know. Damage that leaves a valid history, such as a changed letter in a name, isn't noticed.

An id that's blank, an interval that isn't positive and a watch with no query cause a panic, which ends every search. So have your provider check an archive's ids with `Id.of`. Nothing here can check that your `save` is durable, or that your notifier's result is true.

The time of a run grows with the size of its answers and its history. A million records take about ten seconds and a few gigabytes. Many thousands of reports that share their details are slower, since a record may be compared with each.
