// Checks that a stop which comes while a run is working out its news costs none of it.

import genwatch { History, NoticeLimit, Search, Watch }
import tasks
import ./samples { check, mail, smiths, watch }

type Stop = deadline | cancel

shared port Office = OfficeState { mail, save, notices_sent, saved }

type OfficeState { notices: Size = 0, json: Text = History().to_json() }

fn OfficeState.mail(edit self) { @notices += 1 }
fn OfficeState.save(edit self, take json: Text) { @json = json }
fn OfficeState.notices_sent(self) -> Size { @notices }
fn OfficeState.saved(self) -> Text { @json }

pub fn check_all() {
  stop_and_run_again(12_000, none, :deadline)
  stop_and_run_again(12_000, 50, :cancel)
  stop_and_run_again(16_000, none, :cancel)
}

fn stop_and_run_again(count: Size, notice_limit: NoticeLimit?, stop: Stop) {
  search = Search { name: "Smiths", holds_back_copies: true }
  with Office = OfficeState {} {
    genwatch.with_watcher(watcher => {
      census = Watch {
        ..watch(search, _ => :found(smiths(count))),
        notify: _ => {
          Office.mail()
          mail(1s)
        },
        save: history => {
          Office.save(history.to_json())
          :saved
        },
      }

      watcher.add(Watch { ..census, notice_limit }, History())
      stopped = match stop {
        :deadline => tasks.limit_waits(500ms, () => watcher.run_due())
        :cancel => tasks.cancel_when(() => watcher.run_due(), () => { _ = tasks.sleep(500ms) })
      }

      kept = watcher.remove("Smiths") else panic("it was added")
      saved = History.from_json(Office.saved())
      check(Office.notices_sent() == 0, "{Office.notices_sent()} notices were begun")
      check(kept.reports == [] and saved.reports == [], "the log isn't empty")
      check(
        stopped.map(run => run.outcome) == [:not_delivered("the watcher was stopped")],
        "{stopped}",
      )

      watcher.add(census, saved)
      again = watcher.run_due()
      check(again.map(run => run.outcome) == [:reported(count)], "{again}")
    })
  }
}
