# Notes

## Open questions about the spec
- **What if the id and the letters of a name change at once?** If "Smith" under one id comes back as "Smyth" under another, and no later answer ties the two together, it's reported as new. Matching by sound would catch it, but would also hide twins such as John and Joan.
- **Should a record be followed outside the search before it's been reported?** It isn't. Say that two archives both list one baptism as Hole, outside the search, and later one corrects it to Hale and the other to Hail. It's reported twice. To prevent that, each history would have to keep every record that an archive ever returned.
- **Are namesakes one record?** The spec follows a record by name, date and place, so two John Smiths baptized in one parish on one date count as one, even if the date is only a year or is missing. So do two in one town's census, even if their ages differ. The second isn't reported, but the history lists it among the repeats.
- **What if an archive gives an old id to someone else?** That's taken for a correction, so the newcomer is held back as a repeat. An app can avoid it by changing the archive's name in its records when the archive renumbers them.
- **Are scribes' strokes and the Greek iota subscript accents?** Here they aren't. A medieval ꝑ stands for "per", so it's kept, as is ꝁ. And ᾳ counts as αι, since its capital is ΑΙ, so Θρᾴκη isn't Θράκη.
- **Is the kind of event part of a record's identity?** The spec doesn't list it. Here it is, so an infant's burial isn't hidden by a baptism on the same day.
- **Is "never again" for one search, or for all?** For one. Two searches may belong to two people, so each has its own history.
- **What if nobody knows whether a notice arrived,** as after a crash or a mail server's timeout? "Never again" wins: it isn't sent again, and the log marks it as unconfirmed.
- **What if a notice surely wasn't sent, but the saved history doesn't say so?** That happens if the save that withdraws the notice fails, which after a stop may have only a second. A watcher that keeps running tries the notice again. One that restarts first can't tell it from the case above, so it stays unconfirmed, and rule 5 gives way to rule 1.

## Rules that must always hold
1. A record that I've been told about is never reported to me again under another spelling of its name.
2. Two names that differ only in case, accents or spacing always have the same key.
3. A query that fails or times out leaves the seen set unchanged.
4. Every record that I'm told about satisfies every filter of my saved search.
5. I don't miss a new match: it's reported, unless it's a repeat of one that was, and a notice that surely didn't reach me is tried again.
6. Everything that I've been told is in the log, with the reason.
7. Whatever matches a filter today still does after a change.

## Other rules
- A search's first run reports everything that already matches.
- A record that lacks what a filter asks about fails that filter, and an item with no letters or digits, such as "?", matches nothing. A birth or a baptism with no `birth_year` is taken to be in the year of birth.
- A given name or a place matches if its key is that of one or more of the record's parts, joined in the record's order. Parts may be skipped, but not cut or used twice. A surname only matches the whole, so "García" misses García López.
- Spaces, commas and slashes separate given names, and each half of one such as Jean-Baptiste or Wm.Henry is a part. Only commas separate a place's parts, including those of Arabic and Chinese.
- A combining mark that has strayed to the start of a part is only sorted among the marks before it when an item is compared with a whole hyphenated name, all the given names or the whole place.
- Dates are the same only if they're equally precise, so 1843 isn't 1843-03-12.
- Keys also treat æ as ae, œ as oe, ß as ss, and letters such as ø and ł as plain ones. They ignore invisible and control characters, Arabic's tatweel, and the optional vowel points of Hebrew, Arabic and Syriac. The vowel signs of scripts such as Devanagari aren't accents.
- Ids and archives' names are compared exactly, so "1-23" isn't "12-3", and "a1" isn't "A1".
- The next run is counted from the start of the last one.
- A time limit only ends an action's waits. A query that's late just because it was computing still counts.
- A run that fails is tried again after the usual interval, or at a restart if no archive answered. An overdue search runs once, and so does one whose last run is in the future.
- Eight searches run at a time by default, and those that fall due meanwhile wait until that round has ended.
- When the watcher is stopped, a notice that's under way gets four seconds to finish, and a fifth is left for saving how it went.
