# Notes

## Rules that must always hold
1. A record that I've been told about is never reported to me again under another spelling of its name.
2. Two names that differ only in case, accents or spacing always have the same key.
3. A query that fails or times out leaves the seen set unchanged.
4. Every record that I'm told about satisfies every filter of my saved search.
5. I don't miss a new match: after a run that's saved and delivered, each of its matches is in the log, is a repeat, or is listed as a likely copy. A notice is tried again if it surely didn't reach me, or if a stop came before its save began.
6. Everything that I've been told is in the log, with the reason.
7. Two namesakes whose years of birth are more than one apart never count as one record, unless a shared id or a chain of close years links them.
8. A guess never costs me news: a likely copy says no more than is known for a report in my log, and never holds back another record.
9. No notice has more reports than my limit.
10. Once a run's notices are saved and delivered, I've been told just what one notice would have told me, in the same order, and have the same log, repeats and likely copies.
11. An app that uses the package as README.md shows can be released.
12. If my archive, store and mailer answer well within my time limit, the package's work on another search never makes them time out, apart from the few steps that can't be interrupted.

## Other rules

### Records and keys
- Keys also treat æ as ae, œ as oe, ß as ss, and letters such as ø and ł as plain ones. They ignore invisible and control characters, Arabic's tatweel, and the optional vowel points of Hebrew, Arabic and Syriac. The vowel signs of scripts such as Devanagari aren't accents. Nor are scribes' strokes, so ꝑ and ꝁ are kept, or the Greek iota subscript, so ᾳ counts as αι.
- Ids and archives' names are compared exactly, so "1-23" isn't "12-3", and "a1" isn't "A1".
- Dates are the same only if they're equally precise, so 1843 isn't 1843-03-12.
- A record's text shows any year of birth, as in `John Hale (born 1843), census, 1851-03-30, Whitby (parish 2)`.

### Filters
- A record that lacks what a filter asks about fails that filter, and an item with no letters or digits, such as "?", matches nothing. For `born`, a birth or a baptism with no `birth_year` is taken to be in the year of birth.
- A given name or a place matches if its key is that of one or more of the record's parts, joined in the record's order. Parts may be skipped, but not cut or used twice. A surname only matches the whole, so "García" misses García López.
- Spaces, commas and slashes separate given names, and a dash or a full stop makes each half of one a part, as in Jean-Baptiste or Wm.Henry. The commas of other scripts, such as Arabic and Chinese, count there and in a place.
- Variants are compared by their keys. One stands for a record's whole surname, or for one or more neighbouring parts of its given names or place, and the reason still quotes the filter's item.
- `watcher.add` fails with a `BadVariant` that names the variant if a key is in two groups, or a variant has no letters or digits. Other searches carry on. A group may have one key twice.
- A combining mark that has strayed to the start of a part is only sorted among those before it when an item or a variant is compared with a whole hyphenated name, all the given names or the whole place.

### Repeats
- "Never again" is for one search. Two searches may belong to two people, so each has its own history.
- A record with a new id repeats the first report that has its details, itself or in a repeat, and that it fits. It fits if it has no year of birth, if none is known for the report, or if its year is within one of a known year. The known years are the `birth_year` of the report and of its repeats, and never a baptism's date.
- Years that come by a shared id are learned first, and the rest in the order of the answers, followed by the records of failed notices. That holds with likely copies on too. A record that a chain links to a report is a repeat even if it comes before the link.
- When several forms of a new record come in one run, the first match that's taken is reported.
- A repeat in a saved history stays one.

### Likely copies
- A match that isn't a repeat is a likely copy of the first report whose record, or one of whose repeats, it agrees with in all of these. A record with no date, given name or place is never one.
  - The event is the same.
  - The full names have the same key, or else the surnames, and the given names part by part, are equal or variants.
  - Its date is that date, or just that date's month or year.
  - Its place, used as a filter, would find that place.
  - It has no year of birth, or one within one of any year that's known for the report.
- With likely copies on, a run takes and reports its new matches fullest first: by the more exact date, then more parts in the place, then having a year of birth, and then the answers' order. A record with no date comes last.
- Parts with no letters or digits don't count when a copy's given names are compared, or when a place's parts are counted.
- A record that was held back earlier in a run is a repeat after all if a later report of that run leads to it.
- A copy is listed once for its archive and id, with the time when it was first held back. One that's held back again keeps its time and its place in the list, and shows the record and the report of the latest run. If a run holds back several forms of one id, it lists the fullest.
- Nothing is learned from a listed copy. It stays listed until it's reported, released or made a repeat, even while it isn't found or doesn't match. With likely copies turned off, the next run that finds it reports it.
- When a notice or its save fails, that run's copies of earlier reports, including those in its earlier notices, are still listed and counted. What it guessed about the withdrawn reports is dropped. So a copy that was already listed stays as it was, even if that notice would have reported it.
- A fuller copy's note, `fuller_copy_of`, names the first earlier report that would be a likely copy of it. That compares just the two reported records, and not their repeats. The earlier one may be in the same run, but is never a released record.
- A released id is never again a likely copy, or noted as a fuller one. It can still be a repeat, as when two copies with the same details are both released. Rule 1 comes first.
- A release is made between runs, is saved at once, and doesn't move the next run. It fails with a `ReleaseError` if the record isn't listed or the save fails. After a failed save, the history is saved again without it, in case the first save landed, so only `revision` changes. If that fails too, a restart may find the record released.

### Schedules
- A search's first run reports everything that already matches.
- The next run is counted from the start of the last one, even if that failed. If no archive answered, a restart also tries again. An overdue search runs once, and so does one whose last run is in the future.
- Eight searches run at a time by default, and those that fall due meanwhile wait until that round has ended. They take turns on one core, a millisecond at a time.
- A time limit only ends an action's waits. A query that's late just because it was computing still counts.

### Notices, failures and stops
- A watch's `notice_limit` isn't kept in its history, so it can change when the search is added again. Repeats and likely copies take no room in a notice, and each notice is full except perhaps the last. A run has one result, however many notices it sends.
- Besides its log, repeats, likely copies and releases, a history only keeps the records that its unsent notices covered.
- A notice's save confirms the one before it. After a failed notice, the next run numbers its notices from 1. If an unsent notice's withdrawal wasn't saved, a restart finds it unconfirmed and doesn't send it, so there rule 5 gives way to rule 1.
- `reported_before_failure` counts the delivered notices even if it's the save after the last one that fails, but never a notice that may not have arrived. It's 0 for a result that isn't a failure. A run's text has it straight after the failure, unless it's 0.
- Once the watcher is stopped, no notice is begun, not even a run's first. One that's already being saved or sent gets four seconds to finish, and a fifth is left for saving how it went. A run with notices still to begin tries to save what it learned, and says "the notice wasn't delivered: the watcher was stopped", unless that save fails.
