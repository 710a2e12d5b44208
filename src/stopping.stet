// What a stop does to a run that already has its answers.
//
// A stop between saving a notice and sending it would lose that notice. So the run goes on as a
// cleanup, whose waits still work for a while after its task has been stopped. The functions here
// are for use inside that cleanup.

import tasks
import ./actions { Delivery }
import ./pacing { give_way_now }

// How long `as_cleanup` lasts after a stop. Stet sets this, so it can't be changed here.
const cleanup_time = 5s

// How much of that is for a notice that's already being saved or sent.
const notice_time = 4s

// The rest is for saving how the notice went, which is what has an undelivered one tried again
// after a restart.
const last_save_time = cleanup_time - notice_time

// A stop can come at any time, and doesn't wake a sleep in a cleanup.
const check_interval = 1s

// A cleanup doesn't count as canceled, so a stop only shows in the time that's left.
internal fn has_stopped() -> Bool {
  give_way_now()  // A stop from another task only arrives at a wait.
  tasks.deadline_left() <= cleanup_time
}

// Calls `notify`, and cancels it if it's still waiting `notice_time` after a stop.
internal fn within_notice_time(notify: fn() -> Delivery) -> Delivery {
  tasks.cancel_when(notify, wait_out_notice_time)
}

fn wait_out_notice_time() {
  while tasks.deadline_left() > last_save_time {
    pause = min(tasks.deadline_left() - last_save_time, check_interval)
    if tasks.sleep(pause) is not :woke { return }
  }
}
