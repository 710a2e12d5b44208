// What an app's notifier and store are given, and what they answer.

import ./entries { Report }
import ./history { History }
import ./searches { Search }

// What the user is told. It has at least one report.
pub data Notice {
  search: Search,
  reports: List<Report>,
  number: Size = 1,  // It's notice `number` of the `total` that its run has, counting from 1.
  total: Size = 1,
}

// The most reports that one notice may have.
pub type NoticeLimit = Int where it >= 1

// A notifier's result. Return `not_delivered` only if the user surely got nothing, since the
// records are then sent again at the next run. After `unknown` they aren't.
pub type Delivery = delivered | not_delivered(Text) | unknown(Text)

pub type Saving = saved | not_saved(Text)

// A claim can't name the calls of a function parameter, so they go through these.
internal fn send(notice: Notice, notify: fn(Notice) -> Delivery) -> Delivery { notify(notice) }
internal fn store(history: History, save: fn(History) -> Saving) -> Saving { save(history) }
internal fn check_stop(is_stopping: fn() -> Bool) -> Bool { is_stopping() }
