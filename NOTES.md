# Notes

## Open questions about the spec
- **Does rule 15 have to hold for a time limit of a second beside a million records?** A few steps can't be interrupted, and the longest is `History.to_json`, which a store calls. It takes about 0.15 seconds for 300,000 records, and can take over a second for a million, which did make another search's notice miss a limit of one second. The alternative is to make a large search wait until no other has an action under way, but then one archive that hangs would hold up its news.
- **Should a stop abandon a run's work?** It doesn't, so stopping 50,000 Smiths still takes over a minute, though nothing is sent or lost. From five seconds after the stop, that work no longer lets other tasks run, such as a second watcher's.

## Rules that must always hold
1. A record that I've been told about is never reported to me again under another spelling of its name.
2. Two names that differ only in case, accents or spacing always have the same key.
3. A query that fails or times out leaves the seen set unchanged.
4. Every record that I'm told about satisfies every filter of my saved search.
5. I don't miss a new match: after a run that's saved and delivered, each of its matches is in the log, is a repeat, or is listed as a likely copy. A notice that surely didn't reach me is tried again.
6. Everything that I've been told is in the log, with the reason.
7. Whatever matches a filter today still does after a change.
8. Two namesakes whose years of birth are more than one apart never count as one record, unless a shared id or a chain of close years links them.
9. A guess never costs me news: a likely copy says no more than is known for a report in my log, and never holds back another record.
10. A search with no variants and with likely copies off gets the same notices as it did before there were either.
11. No notice has more reports than my limit.
12. Once a run's notices are saved and delivered, I've been told just what one notice would have told me, in the same order, and have the same log, repeats and likely copies.
13. A watch with no limit gets the same reports in the same notices as it did before there were limits.
14. An app that uses the package as README.md shows can be released.
15. If my archive, store and mailer answer well within my time limit, the package's work on another search never makes them time out.
16. A stop never costs me a record whose notice hadn't begun to be saved.

## Other rules
- A search's first run reports everything that already matches.
- "Never again" is for one search. Two searches may belong to two people, so each has its own history.
- A record's details are its event, date, place and name. The event counts so that an infant's burial isn't hidden by a baptism on the same day.
- A record with a new id repeats the first report that has its details, itself or in a repeat, and that it fits. It fits if it has no year of birth, if none is known for the report, or if its year is within one of a known year. The known years are the `birth_year` of the report and of its repeats, and never a baptism's date.
- Years that come by a shared id are learned first, and the rest in the order of the answers, followed by the records of failed notices. A record that a chain links to a report is a repeat even if it's listed before the link.
- A corrected age isn't news, but it's listed as a repeat and its year is learned. What a saved history lists as a repeat stays one.
- A record's text shows any year of birth, as in `John Hale (born 1843), census, 1851-03-30, Whitby (parish 2)`.
- A record that lacks what a filter asks about fails that filter, and an item with no letters or digits, such as "?", matches nothing. For `born`, a birth or a baptism with no `birth_year` is taken to be in the year of birth.
- A given name or a place matches if its key is that of one or more of the record's parts, joined in the record's order. Parts may be skipped, but not cut or used twice. A surname only matches the whole, so "García" misses García López.
- Spaces, commas and slashes separate given names, and a dash or a full stop makes each half of one a part, as in Jean-Baptiste or Wm.Henry. Only commas separate a place's parts, including those of Arabic and Chinese.
- In filters, a variant stands for a record's whole surname, or for one or more neighbouring parts of its given names or place, joined in order. So with a group of Polly and Mary Ann, "Polly" finds Sarah Mary Ann, but misses Mary Jane Ann. A likely copy's place is compared in that way too, but its given names part by part. A group may have one key twice.
- A combining mark that has strayed to the start of a part is only sorted among the marks before it when an item or a variant is compared with a whole hyphenated name, all the given names or the whole place.
- Dates are the same only if they're equally precise, so 1843 isn't 1843-03-12.
- Keys also treat æ as ae, œ as oe, ß as ss, and letters such as ø and ł as plain ones. They ignore invisible and control characters, Arabic's tatweel, and the optional vowel points of Hebrew, Arabic and Syriac. The vowel signs of scripts such as Devanagari aren't accents. Nor are scribes' strokes, so ꝑ and ꝁ are kept, or the Greek iota subscript, so ᾳ counts as αι.
- Ids and archives' names are compared exactly, so "1-23" isn't "12-3", and "a1" isn't "A1".
- A match that's no repeat is a likely copy of the first report whose record, or one of whose repeats, it agrees with, as README.md says. Parts with no letters or digits don't count when given names are compared, or when a place's parts are counted.
- Only new matches are taken fullest first, and a record with no date comes last. Repeats are still learned in the order of the answers. A record that was held back earlier in a run is a repeat after all if a later report of that run leads to it.
- A listed copy that's held back again keeps its time and its place in the list, and shows the record and the report of the latest run. If a run holds back several forms of one id, it lists the fullest.
- A listed copy stays listed while it isn't found or doesn't match, and if the notice that would have reported it fails. With likely copies turned off, the next run that finds it reports it.
- When a notice or its save fails, that run's copies of earlier reports, including those in its earlier notices, are still listed and counted. What it guessed about the withdrawn reports is dropped, so a copy that was already listed stays as it was.
- The mark of a fuller copy compares just the two reported records, and not their repeats. The earlier one may be in the same run. No report is marked as a fuller copy of a released record.
- A released record can still be a repeat, as when two copies with the same details are both released. Rule 1 comes first.
- A release doesn't move the next run. If its save fails, the history is saved again without it, in case the first save landed, so only `revision` changes. If that fails too, a restart may find the record released.
- Each of a run's notices is saved just before it's sent, and that save confirms the one before it. So a crash leaves at most one notice unconfirmed, and the later ones' records are reported by the next run that finds them.
- If nobody knows whether a notice arrived, it isn't sent again, and the log marks it as unconfirmed. That's also what a restart makes of an unsent notice whose withdrawal wasn't saved, so there rule 5 gives way to rule 1.
- The next run is counted from the start of the last one.
- A time limit only ends an action's waits. A query that's late just because it was computing still counts.
- Searches take turns on one core, a millisecond at a time, so a large one makes the others slower but doesn't stop them.
- A run that fails is tried again after the usual interval, or at a restart if no archive answered. An overdue search runs once, and so does one whose last run is in the future.
- Eight searches run at a time by default, and those that fall due meanwhile wait until that round has ended.
- The first notice that fails, or that may not have arrived, ends the run. The next run numbers its notices from 1.
- A result that's a failure counts the reports in the run's delivered notices, in `reported_before_failure`. That includes a save that fails after the last notice, but not a notice that may not have arrived. If there are any, its text has "; reported 4 records before that" straight after the failure. For other results the number is 0.
- Once the watcher is stopped, no notice is begun, not even a run's first. A run that has its answers still finishes working them out, and tries to save what it learned. Its result is "the notice wasn't delivered: the watcher was stopped", unless that save fails.
- When the watcher is stopped, a notice that's already being saved or sent gets four seconds to finish, and a fifth is left for saving how it went.
