// Reruns saved searches of genealogy archives, and reports only the records that are new.

pub module

import net { Host }
import time
import ./src/history
import ./src/names
import ./src/records
import ./src/searches

pub type Record = records.Record
pub type Id = records.Id
pub type Event = records.Event
pub type Date = records.Date

pub type Search = searches.Search
pub type Years = searches.Years
pub type Reason = searches.Reason

pub type History = history.History
pub type Report = history.Report
pub type Repeat = history.Repeat
pub type Recognition = history.Recognition

// The app provides this, and calls it from its queries, so the app chooses every host.
pub port Archive {
  // Returns all of the archive's records that may match, old and new. It may return more, since the
  // filters are applied again. The time limit is the watch's own.
  search(host: Host, search: Search) dials host within forever -> found(List<Record>) | failed(Text)
}

// Returns the decade that `year` is in, such as 1840 to 1849.
pub fn decade(year: time.Year) -> Years { searches.decade(year) }

// Returns a key that's the same for names that differ only in case, accents, spacing or
// punctuation. Keys can change with Unicode's tables, so store the name and not its key.
pub fn name_key(name: Str) -> Text { names.name_key(name) }
