# Reviews

## 2027-01-07, at 8c6784b (notices in parts)
I read all the code, and called the package from a built app on the real clock and disk, and from tests that aren't committed.

These went right: limits from 1 to the largest Int; stops and deadlines between notices; 120 kills at random moments of README.md's sample with a limit of 3 (nothing told twice, nothing confirmed but untold, and never more unconfirmed than a notice for each kill); reading back a history of 300,000 reports; empty answers, the same record three times, blank names and odd characters through a save; and the longest interval and time limit.

### Bugs
Both use *N Smiths*: N census records of John Smith, dated 1881-04-03, where record i has the id i, the place "Parish i, Yorkshire" and the year of birth 1810 + i % 70. Their search is for the surname Smith, with `holds_back_copies` and a new history, and its query answers after 50 ms. The mailer waits twice, as for a connection and then a reply, sends the notice only after both, and returns `:unknown` if a wait is cut short. Both need a built program, since a test's clock stands still while it computes, and a faster machine needs a larger N.

**1. One large search makes another search lose its notice for good.**
- Input: one watcher with the default time limit of a minute, and one call of `run_due`. "Hales" finds three new records at once, and its mailer takes 0.2 s. "Smiths" finds 45,000 Smiths. A third search has a query that takes 0.2 s, in two waits.
- Right answer: "Hales: reported 3 records", and the third search's records too, as happens with 10 Smiths. Nothing is wrong with their mailer or archive. The ticket gives each notice the watch's whole time limit, and rule 5 says that I don't miss a match. README.md warns that such a search is slow, but not that it costs other searches, which may be other people's, their news.
- What it did: after 79 s, "Hales: the notice may not have arrived: timed out", with nothing sent. The three records were saved as unconfirmed, and the next run said "nothing new". The third search said "no archive answered; query 0 timed out".
- Likely copies aren't needed: with a time limit of 1 s on the small search, 300,000 different baptisms in the other did the same.

**2. A run's first notice is saved and begun after the watcher has been stopped, and is lost.**
- Input: 12,000 Smiths, a mailer that takes 1 s, and `tasks.limit_waits(500ms, () => watcher.run_due())`. The stop comes after the query has answered, and about three seconds before the run has a notice to save.
- Right answer: no notice is saved, and the next run reports the 12,000. NOTES.md says that after a stop a run "saves no further notice, since one that the stop cut short would never be sent again", and that one under way gets four seconds.
- What it did: it began the save 3.7 s after the stop, gave the mailer 0.3 s, and ended with "the notice may not have arrived: timed out". Nothing was sent, all 12,000 were logged as unconfirmed, and the next run said "nothing new". Stops at 200, 400, 700 and 1,000 ms did the same. With a limit of 50, the first 50 were lost.

### For the owner to decide
README.md or NOTES.md names or allows each of these. I tried them, and each could hurt a user.
- **One record that the mail service always rejects blocks all the later ones.** With a limit of 1, five records and the second rejected, five daily runs sent only the first. This belongs to NOTES.md's first open question. The result doesn't say which notice failed, or that any was delivered.
- **A limit can turn a second into minutes.** With README.md's sample and its limit of 50, 20,000 records took 21 s (0.2 s with no limit), and 50,000 took two minutes. With a limit of 1, 2,050 took 15 s.
- **Likely copies are slow for a common name in a census,** even if there are no copies. 12,000 Smiths took 5 s, 25,000 took 22 s and 45,000 took 79 s (0.4 s with likely copies off).
- **A slow save uses up a notice's four seconds after a stop.** With a save of 3 s, a mailer of 2 s and a stop 0.5 s into the save, the mailer was cut short, and its notice was left unconfirmed.
- **Different people can be hidden as repeats, and a repeat can't be released.** Each of these was never reported:
  - A twin who was first transcribed as John, like her brother, and then corrected to Joan.
  - 40 of 41 John Hales in one census and place, born one in each year from 1800 to 1840.
  - A new baptism that took id 1 when the archive renumbered its records.
  - A son, after a copy with no year of birth had repeated his father and was then given the son's year.
- **A record whose id and spelling change at once is told twice,** even if the search has the two spellings as variants, as with Ann Smith (parish 1) and then Ann Smyth (parish 9) with likely copies off. SPEC.md says never.
- **Initials join up with a given name in a filter,** so "Louisa" finds Louis Henry A. Hale.

### What README.md called proved
In a copy, each of these slips left all 213 claims proved. The tests caught each one, so README.md now says that these parts are only tested:
- Cutting every key to its first four bytes, so that different names count as one.
- Leaving the surname out when a likely copy's names are compared part by part.
- Swapping a run's first two records only when there's a limit, so that its notices differ from the one notice (rule 12).

## 2027-01-07, at d154132 (a second look)
I looked where the review above didn't: at the package as another project gets it, at its fakes, and at real signals and failing output. Its two bugs are still open, and I didn't try them again.

These went right: `stet add`, and the fakes in the importing project's tests, with 400 hangs in a row; 40 stops by SIGTERM or Ctrl-C under `sockets.until_signal`, during 1,000 notices (each record told once, and none left unconfirmed); a kill while nobody reads the output; a run inside `tasks.uncanceled`, and a notifier with tasks or a deadline of its own, across a stop; histories that the demo wrote at four earlier commits; a history that's linked, cut short, doubled or has a field twice; a million records; 10,000 searches; and 300,000 edits of a search and 2.9 million runs, with no growth in memory.

### Bugs
**1. An app that runs a search can't be released.**
- Input: a new project, set up as README.md says, with `stet add PATH family/genwatch` and `may use Clock, tasks`. Put this in src/main.stet, and run `stet needs src/main.stet --fix` and then `stet release`:

  ```stet
  import family/genwatch { History, Search, Watch }

  fn main() {
    genwatch.with_watcher(watcher => {
      watch = Watch {
        search: Search { name: "a" },
        interval: 24h,
        queries: [_ => :found([])],
        notify: _ => :delivered,
        save: _ => :saved,
      }

      watcher.add(watch, History())
      for run in watcher.run_due() { Console.print("{run}") }
    })
  }
  ```
- Right answer: a release. SPEC.md asks for a package that other programs import, and this app has no claims of its own. It's released if the package is at cdca880, before there were variants. It already fails at 4794b14.
- What it did: "release: FAILED: the claim at deps/family.genwatch/src/history.stet:446 isn't proved", since "it depends on `is_made_of`, which isn't proved". README.md's own sample fails in the same way. So do the app's `stet prove` and `stet release --thorough`, and a release after `stet prove deps`, which passes.
- The gate can't see it. `stet release` passes for the package itself and for demo/, and the app's `stet check` passes. README.md's sample builds and runs with `stet build`, but that isn't for shipping.

**2. README.md's sample and the demo confirm notices that were never written, so the news is lost.**
- Input: README.md's sample, with an archive that has 120 matches, and with its output on a full disk (`> /dev/full`) while hales.json can still be saved. Then run it again, once it's due, with output that works. `demo/main.stet` shows it too, as it's committed.
- Right answer: the records are printed by the second run, or at least are left unconfirmed. Rule 5 says that a notice which surely didn't reach me is tried again.
- What it did: it logged "Hales: reported 120 records" and no error, and saved all 120 as confirmed. The second run said "nothing new". The demo lost both of its records, and only said "The program couldn't write its standard output" as it exited.
- README.md says that nothing can check a notifier's result, but this is its own notifier, which users will copy.

### For the owner to decide
I tried each of these, and each could hurt a user. README.md or NOTES.md allows all but the last.
- **Records whose given names couldn't be read count as one, for good.** "? Hale" (parish 1) and a Hale with no given name (parish 2), baptized on one day in one church, made one report. When the archive filled them in as John and Mary, the run said "nothing new".
- **A variant can be accepted and never find its own spelling.** With a group of Thomas and "Tho.s", the filter "Thomas" finds "Thos." but misses "Tho.s". With a group of Marianne and Mary Ann, "Marianne" finds "Maryann" but misses "Mary Ann".
- **A place is silently missed unless commas set it apart.** "Whitby" misses "Whitby (St Mary)", "Whitby; Yorkshire" and "Whitby St Mary, Yorkshire".
- **One search's notices hold up every other search.** While 600 notices of 40 s each went out, an hourly search didn't run again for 6 h 40 min, and `on_run` heard nothing.
- **Eight searches of a dead archive can starve the rest, with no result to say so.** With `run_due` stopped after 30 s and the default time limit, a healthy ninth search never ran, and three calls in a row returned an empty list.
- **A long list in a filter makes every run slow,** which README.md's costs don't mention. With 100,000 records and 600 places, a run with nothing new took about 18 s, or 70 s in Cyrillic, against a second or less with no places.
