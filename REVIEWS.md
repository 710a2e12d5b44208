# Reviews

## 2027-01-07, at 8c6784b (notices in parts)
I read all the code, and called the package from a built app on the real clock and disk, and from tests that aren't committed.

These went right: limits from 1 to the largest Int; stops and deadlines between notices; 120 kills at random moments of README.md's sample with a limit of 3 (nothing told twice, nothing confirmed but untold, and never more unconfirmed than a notice for each kill); reading back a history of 300,000 reports; empty answers, the same record three times, blank names and odd characters through a save; and the longest interval and time limit.

### Bugs
Both use *N Smiths*: N census records of John Smith, dated 1881-04-03, where record i has the id i, the place "Parish i, Yorkshire" and the year of birth 1810 + i % 70. Their search is for the surname Smith, with `holds_back_copies` and a new history, and its query answers after 50 ms. The mailer waits twice, as for a connection and then a reply, sends the notice only after both, and returns `:unknown` if a wait is cut short. Both need a built program, since a test's clock stands still while it computes, and a faster machine needs a larger N.

**1. One large search makes another search lose its notice for good.**
- Input: one watcher with the default time limit of a minute, and one call of `run_due`. "Hales" finds three new records at once, and its mailer takes 0.2 s. "Smiths" finds 45,000 Smiths. A third search has a query that takes 0.2 s, in two waits.
- Right answer: "Hales: reported 3 records", and the third search's records too, as happens with 10 Smiths. Nothing is wrong with their mailer or archive. The ticket gives each notice the watch's whole time limit, and rule 5 says that I don't miss a match. README.md warns that such a search is slow, but not that it costs other searches, which may be other people's, their news.
- What it did: after 79 s, "Hales: the notice may not have arrived: timed out", with nothing sent. The three records were saved as unconfirmed, and the next run said "nothing new". The third search said "no archive answered; query 0 timed out".
- Likely copies aren't needed: with a time limit of 1 s on the small search, 300,000 different baptisms in the other did the same.

**2. A run's first notice is saved and begun after the watcher has been stopped, and is lost.**
- Input: 12,000 Smiths, a mailer that takes 1 s, and `tasks.limit_waits(500ms, () => watcher.run_due())`. The stop comes after the query has answered, and about three seconds before the run has a notice to save.
- Right answer: no notice is saved, and the next run reports the 12,000. NOTES.md says that after a stop a run "saves no further notice, since one that the stop cut short would never be sent again", and that one under way gets four seconds.
- What it did: it began the save 3.7 s after the stop, gave the mailer 0.3 s, and ended with "the notice may not have arrived: timed out". Nothing was sent, all 12,000 were logged as unconfirmed, and the next run said "nothing new". Stops at 200, 400, 700 and 1,000 ms did the same. With a limit of 50, the first 50 were lost.

### For the owner to decide
README.md or NOTES.md names or allows each of these. I tried them, and each could hurt a user.
- **One record that the mail service always rejects blocks all the later ones.** With a limit of 1, five records and the second rejected, five daily runs sent only the first. This belongs to NOTES.md's first open question. The result doesn't say which notice failed, or that any was delivered.
- **A limit can turn a second into minutes.** With README.md's sample and its limit of 50, 20,000 records took 21 s (0.2 s with no limit), and 50,000 took two minutes. With a limit of 1, 2,050 took 15 s.
- **Likely copies are slow for a common name in a census,** even if there are no copies. 12,000 Smiths took 5 s, 25,000 took 22 s and 45,000 took 79 s (0.4 s with likely copies off).
- **A slow save uses up a notice's four seconds after a stop.** With a save of 3 s, a mailer of 2 s and a stop 0.5 s into the save, the mailer was cut short, and its notice was left unconfirmed.
- **Different people can be hidden as repeats, and a repeat can't be released.** Each of these was never reported:
  - A twin who was first transcribed as John, like her brother, and then corrected to Joan.
  - 40 of 41 John Hales in one census and place, born one in each year from 1800 to 1840.
  - A new baptism that took id 1 when the archive renumbered its records.
  - A son, after a copy with no year of birth had repeated his father and was then given the son's year.
- **A record whose id and spelling change at once is told twice,** even if the search has the two spellings as variants, as with Ann Smith (parish 1) and then Ann Smyth (parish 9) with likely copies off. SPEC.md says never.
- **Initials join up with a given name in a filter,** so "Louisa" finds Louis Henry A. Hale.

### What README.md called proved
In a copy, each of these slips left all 213 claims proved. The tests caught each one, so README.md now says that these parts are only tested:
- Cutting every key to its first four bytes, so that different names count as one.
- Leaving the surname out when a likely copy's names are compared part by part.
- Swapping a run's first two records only when there's a limit, so that its notices differ from the one notice (rule 12).
