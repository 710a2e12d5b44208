// Releases a likely copy, so that the next run that finds it reports it.

import ./actions { Saving, store }
import ./history { History }
import ./marks { Mark, id_mark }

pub type ReleaseError = unknown_search | not_listed | not_saved(Text)

ReleaseError is Shown {
  fn text(self) -> Text {
    match self {
      :unknown_search => "no search with that name is being watched"
      :not_listed => "the record isn't listed as a likely copy"
      :not_saved(why) => "the release wasn't saved: {why}"
    }
  }
}

// Releases the likely copy that has the id, if that can be saved.
pub fn release_copy(edit history: History, id: Mark, now: Moment, save: fn(History) -> Saving)
    fails ReleaseError {
  claim (fails :not_listed) == not (old history).lists_copy(id)
  claim if fails { history.is_unchanged_from(old history) }
  claim if fails :not_saved(_) {
    store returned :not_saved(_) and last store(stored, _) returned _ and identical(stored, history)
  }

  claim if succeeds {
    history.has_released(id, old history)
      and last store(stored, _) returned :saved
      and identical(stored, history)
  }

  claim before store(stored, _) {
    stored.revision >= max(old history.revision + 1ms, now)
      and every store(earlier, _) returned _ { stored.revision >= earlier.revision + 1us }
  }

  at = history.likely_copies.find_where(held => id_mark(held.record) == id) else fail :not_listed
  history.start_revision(now)
  var proposed = history
  proposed.release(at)
  if store(proposed, save) is :not_saved(why) {
    // It may have landed all the same, and a restart would then find the copy released.
    history.raise_revision()
    _ = store(history, save)
    fail :not_saved(why)
  }

  history = proposed
}
