// Writes a history as JSON, and reads it back.

part of history

// The seen set is rebuilt from the records and isn't saved, since a later version of Unicode or of
// this package may give a name another key.
data SavedHistory {
  reports: List<Report>,
  repeats: List<Repeat>,
  likely_copies: List<LikelyCopy> = [],
  released: List<Record> = [],
  unsent: List<Record> = [],
  answered_at: Moment?,
  revision: Moment,
}
  where repeats.all(repeat => repeat.report < reports.size), "a repeat has no report",
    likely_copies.all(held => held.report < reports.size), "a likely copy has no report"

SavedHistory is Json { is_saved = true }

pub fn History.to_json(self) -> Text {
  json.encode(SavedHistory {
    reports: @reports,
    repeats: @repeats,
    likely_copies: @likely_copies,
    released: @released,
    unsent: @unsent.map(sighting => sighting.record),
    answered_at: @answered_at,
    revision: @revision,
  })
}

// Fails if the text is damaged. Don't carry on with an empty history then, or every record will be
// reported again.
pub fn History.from_json(text: [u8]) -> History fails json.Error {
  SavedHistory { reports, repeats, likely_copies, released, unsent, answered_at, revision } =
    json.decode_saved<SavedHistory>(text)
  var seen = Seen()
  for at, report in reports { _ = seen.add(Sighting(report.record), at) }
  for repeat in repeats { _ = seen.add(Sighting(repeat.record), repeat.report) }
  History {
    reports,
    repeats,
    likely_copies,
    released,
    unsent: unsent.map(Sighting.new),
    answered_at,
    revision,
    seen,
  }
}

// A restart loses nothing: the same records are held back, including the forms learned as repeats.
pub proof fn history_reads_back(history: History, record: Record) {
  spec restored = History.from_json(history.to_json())

  claim restored.reports == history.reports and restored.repeats == history.repeats
  claim restored.likely_copies == history.likely_copies and restored.released == history.released
  claim restored.unsent == history.unsent
  claim restored.answered_at == history.answered_at and restored.revision == history.revision
  claim restored.has_seen(record) == history.has_seen(record)
}
