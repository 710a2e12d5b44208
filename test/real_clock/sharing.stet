// Checks that no kind of large run keeps other tasks waiting for long, wherever its time goes.

import genwatch { Date, Delivery, History, NoticeLimit, Record, Saving, Search, Watch }
import tasks
import ./samples { baptisms, smiths, watch }

const anyone = Search { name: "anyone" }
const guessing = Search { ..anyone, holds_back_copies: true }

pub fn check_all() {
  many = baptisms(300_000, "Hale")
  known = run("new records", many)
  _ = run("nothing new", many, known)
  _ = run("repeats", many.map(record => Record { ..record, archive: "county" }), known)
  _ = run("notices in parts", many, limit: 100_000)
  _ = run("many notices", many[..2_000], limit: 1)

  unsent = run("a notice that fails", many, delivery: :not_delivered("down"))

  // These do little but copy a history and free the old one, and the freeing is a single step.
  _ = run("one more record", smiths(1), known, percent: 50)
  _ = run("a failed notice's records", [], unsent, percent: 50)

  // The three calls may each hold up other tasks, as `to_json` does, but not all in a row.
  _ = run("actions that compute", smiths(1), busy: 200ms, percent: 50)

  fewer = many[..150_000]
  vague = fewer.map(record => Record { ..record, archive: "index", date: Date { year: 1843 } })
  listed = run("likely copies", fewer + vague, search: guessing)
  _ = run("a long list of copies", vague, listed, guessing)
  _ = run("namesakes", smiths(6_000), search: guessing)

  places = List.filled_by(600, at => "Parish {at}, Yorkshire")
  _ = run("a long filter", many[..10_000], search: Search { ..anyone, places })
}

// Runs a search once, and checks that no other task waits for `percent` of that time.
fn run(
  what: Str,
  found: [Record],
  history: History = History(),
  search: Search = anyone,
  limit: NoticeLimit? = none,
  delivery: Delivery = :delivered,
  busy: Duration = 0s,
  percent: Int = 25,
) -> History {
  // A busy machine can hold up one try, but a loop that doesn't give way holds up each of them.
  for _ in 0..3 {
    (ended, is_fair) = genwatch.with_watcher(watcher => {
      large = Watch {
        ..watch(search, _ => :found(found)),
        notice_limit: limit,
        notify: _ => after_computing(busy, delivery),
        save: _ => after_computing(busy, Saving.saved),
      }

      watcher.add(large, history)

      start = Clock.monotonic()
      (_, longest) = tasks.race(() => watcher.run_due(), longest_wait)
      total = Clock.monotonic() - start
      Log.line("{what} took {total}, and held up another task for {longest}")
      (watcher.remove(search.name) else panic("it was added"), longest * 100 < total * percent)
    })

    if is_fair { return ended }
  }

  panic("another task was held up for too long")
}

fn after_computing<R>(time: Duration, take result: R) -> R {
  start = Clock.monotonic()
  while Clock.monotonic() - start < time {}
  result
}

// Tries to run each millisecond until it's canceled, and returns the longest that it had to wait.
fn longest_wait() -> Duration {
  var longest = 0s
  loop {
    start = Clock.monotonic()
    ending = tasks.sleep(1ms)
    longest = max(longest, Clock.monotonic() - start)
    if ending is not :woke { return longest }
  }
}
