// When a search is due.

pub type Interval = Duration where it > 0s

// Returns 0s if the search is due. One that's overdue runs once, however many runs it missed.
pub fn time_until_due(last_run: Moment?, interval: Interval, now: Moment) -> Duration {
  claim 0s <= result <= interval
  claim (result > 0s) == (last_run is some(last) and last <= now and now - last < interval)

  last = last_run else return 0s

  // The clock was wrong or has been set back. Waiting for it to catch up could take years.
  if now < last { return 0s }
  max(interval - (now - last), 0s)
}

test time_until_due {
  none, 24h, Moment.epoch()                   => 0s
  Moment.epoch(), 24h, Moment.epoch()         => 24h
  Moment.epoch(), 24h, Moment.epoch() + 23h   => 1h
  Moment.epoch(), 24h, Moment.epoch() + 24h   => 0s
  Moment.epoch(), 24h, Moment.epoch() + 100h  => 0s
  Moment.epoch() + 9000h, 24h, Moment.epoch() => 0s
}
