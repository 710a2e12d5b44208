// Puts likely copies on a history's list, and takes them off.

part of history

// Lists each guess whose report is in this log, and drops the copies that have become reports or
// repeats.
internal fn History.list_copies(edit self, guesses: Map<Mark, LikelyCopy>) {
  proved require every id, guess in guesses { id == id_mark(guess.record) }

  claim identical(self, History { ..old self, likely_copies: @likely_copies })
  claim every held in @likely_copies { not @seen.has_id(id_mark(held.record)) }
  claim every held in old @likely_copies {
    @seen.has_id(id_mark(held.record)) or @lists_copy(id_mark(held.record))
  }

  claim @lists_guesses(guesses, old @likely_copies)

  var listed = Map.of(@likely_copies, held => {
    give_way()
    (id_mark(held.record), copy held)
  })

  for id, guess in guesses {
    invariant every key, held in listed {
      key == id_mark(held.record)
        and held.report < @reports.size
        and (@likely_copies.has(held)
          or (guesses.get(key) is some(source)
            and source.record == held.record
            and source.report == held.report))
    }

    invariant every held in @likely_copies { listed.has(id_mark(held.record)) }
    invariant every key, done in guesses {
      _rest.has(key) or done.report >= @reports.size or listed.has(key)
    }

    give_way()
    if guess.report >= @reports.size { continue }
    listed[id] = LikelyCopy { ..guess, at: listed.get(id)?.at else guess.at }
  }

  listed.retain((id, _) => not @seen.has_id(id))
  @likely_copies = listed.values()
}

// Takes the copy at this position off the list for good.
internal fn History.release(edit self, at: Size) {
  @released.push(@likely_copies.remove(at).record)
}
