// Lets other tasks run during a search's own work. A task that computes holds up all the others,
// and their time limits don't wait for it. So the long loops over a run's records or its history
// call `give_way`, and the long lists are copied by the functions here.

import tasks

// This is cheap, since it only switches tasks once a millisecond.
internal fn give_way() {
  // Five seconds after a stop, no action can wait any longer, and a task that kept on yielding
  // might be ended with a panic.
  if not tasks.is_canceled() { _ = tasks.yield_now() }
}

// This switches tasks every time, for after a single step that may have been long.
pub fn give_way_now() {
  // After a sleep of 0s, this task would go ahead of those whose waits have just ended.
  if not tasks.is_canceled() { _ = tasks.sleep(1us) }
}

internal fn extend_list<T: Copy + Owned>(edit list: List<T>, items: [T]) {
  claim identical(list, old list + items)

  list.reserve(items.size)
  for item in items {
    give_way()
    list.push(item)
  }
}

internal fn copy_list<T: Copy + Owned>(items: [T]) -> List<T> {
  claim identical(result, items)

  var list = List<T>()
  extend_list(edit list, items)
  list
}
