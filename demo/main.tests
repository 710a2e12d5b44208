// Tests the app against the package's fake archives, as any app that imports it can.

import genwatch { baptism, reindexed, respelled }
import json
import system { FakeDisk, FakeStdout }

with genwatch, Fs, Disk, FileInfo, FileControl = FakeDisk.new(), Stdout, Console = FakeStdout.new()

test "a respelled record is only printed once, even after a restart" {
  anna = baptism("1", "Anna", "Müller")
  Archive.script("parish.example", [
    :records([anna]),
    :hang,
    :records([respelled(anna, "Mueller")]),
  ])
  Archive.script("county.example", [:fail_with("closed"), :records([reindexed(anna, "9")])])

  io.make_folders("tmp")
  for _ in 0..2 { tasks.limit_waits(90s, watch_mullers) }
  expect Stdout.out.utf8_lossy().count("New: ") == 1
  expect load_history().repeats.map(repeat => repeat.record.surname) == [" MÜLLÉR", "Mueller"]
}

test "a notice that wasn't written in full isn't confirmed" {
  Archive.script("parish.example", [:records([baptism("1", "Anna", "Müller")])])
  Archive.script("county.example", [:records([])])
  Stdout.write_unbuffered.answer_next(each(:failed(:full), :failed(:closed), :torn(3), :timed_out))

  io.make_folders("tmp")
  tasks.limit_waits(3s, watch_mullers)
  expect load_history().reports.map(report => report.is_confirmed) == [false]
}

test "a damaged history stops the app" {
  io.make_folders("tmp")
  io.save(history_file, "[]")
  expect watch_mullers() fails json.Error { .. }
}
