// The entries that a history shows its user: reports, repeats and likely copies.

import json { Json }
import ./records { Record }
import ./searches { Reason }

// An entry in the log. It has the record as it was spelled when it was reported.
pub data Report {
  record: Record,
  at: Moment,
  reasons: List<Reason>,
  is_confirmed: Bool = false,  // It stays false if nobody knows whether the notice arrived.
  // The first earlier report's record that would be a likely copy of this one.
  fuller_copy_of: Record? = none,
}

pub Report is Json

Report is Shown {
  fn text(self) -> Text {
    var text = "{@record}: not seen before"
    for reason in @reasons { text.add(", {reason}") }
    if @fuller_copy_of is some(earlier) { text.add("; may be a fuller copy of {earlier}") }
    text
  }
}

// A new id, spelling or year of a reported record, which was held back.
// `report` is a position in the log.
pub data Repeat { record: Record, at: Moment, report: Size, recognized_by: Recognition }

// What a repeat shares with the reported record, or with an earlier repeat of it.
pub type Recognition = same_id | same_details

// A match that was held back on a guess. `report` is a position in the log, and `at` is when the
// record's id was first held back.
pub data LikelyCopy { record: Record, at: Moment, report: Size }
