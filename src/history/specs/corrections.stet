// Terms and lemmas for how far a run's corrections have been followed.

part of history

// No result that's been seen has anything that's still to be learned.
internal spec fn History.has_followed(self, results: Results) -> Bool {
  @has_followed_ids(results) and every report in 0..@reports.size { @is_settled(report, results) }
}

spec fn History.has_followed_ids(self, results: Results) -> Bool {
  every sighting in results.sightings {
    if @seen.has_id(sighting.id) { @has_learned(sighting) }
  }
}

// No result with a new id matches the report.
spec fn History.is_settled(self, report: Int, results: Results) -> Bool {
  every sighting in results.sightings { not @is_waiting(sighting, report) }
}

spec fn History.is_waiting(self, sighting: Sighting, report: Int) -> Bool {
  not @seen.has_id(sighting.id)
    and @seen.matches(report, sighting.details, sighting.record.birth_year)
}

spec fn History.can_repeat(self, sighting: Sighting, report: Int) -> Bool {
  @seen.report_with_id(sighting.id) == report or @is_waiting(sighting, report)
}

// Each result with a new id that matches a report is pending.
spec fn History.has_queued(self, results: Results, pending: Heap<Size>) -> Bool {
  every at, sighting in results.sightings {
    every report in 0..@reports.size {
      if @is_waiting(sighting, report) { pending.items().has(at) }
    }
  }
}

// A result that has come to match a report is pending, and so is each one that was.
spec fn History.keeps_queued(
  self,
  results: Results,
  pending: Heap<Size>,
  earlier: History,
  was_pending: Heap<Size>,
) -> Bool {
  (every at in was_pending.items() { pending.items().has(at) })
    and every at, sighting in results.sightings {
      every report in 0..@reports.size {
        if @is_waiting(sighting, report) {
          earlier.is_waiting(sighting, report) or pending.items().has(at)
        }
      }
    }
}

// Each record has the id of the one before it, or its details and either no year or a close one.
pub spec fn is_chain(chain: [Sighting]) -> Bool {
  every at in 1..chain.size {
    chain[at - 1].id == chain[at].id
      or (chain[at - 1].details == chain[at].details
        and (chain[at].record.birth_year is none or have_close_years(chain[at - 1], chain[at])))
  }
}

internal proof fn seen_is_learned(history: History, results: Results) {
  require history.has_followed(results)

  claim every sighting in results.sightings {
    if history.recognizes(sighting.record) { history.knows_all_of(sighting.record) }
  }
}

// Once the results have been followed, a chain of them that starts at a seen record is all seen.
internal proof fn chain_is_seen(history: History, results: Results, chain: [Sighting], at: Int) {
  require history.has_followed(results), is_chain(chain), 0 <= at < chain.size
  require every link in chain { results.has(link.record) }
  require history.is_surely_seen(chain[0].record)
  decreases at

  claim history.knows_all_of(chain[at].record)

  if at > 0 { chain_is_seen(history, results, chain, at - 1) }
}
