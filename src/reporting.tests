import /genwatch { baptism, reindexed, respelled }

const ann = baptism("1", "Ann", "Hale")
const tom = baptism("2", "Tom", "Hale")

// An app with one search, its disk and its user's inbox.
type App { history: History = History(), disk: History = History(), inbox: List<Text> = [] }

// Saves fail once `saves` of them have succeeded.
fn App.run(
  edit self,
  answers: [Answer],
  delivery: Delivery = :delivered,
  saves: Int = 2,
) -> Outcome {
  var saves_left = saves
  report_news(
    edit @history,
    Search { name: "anyone" },
    answers,
    Moment.epoch(),
    history => {
      if saves_left == 0 { return :not_saved("disk full") }
      saves_left -= 1
      @disk = history
      :saved
    },
    notice => {
      if delivery is not :not_delivered(_) {
        @inbox.push(notice.reports.map(report => report.record.given_names).join(" and "))
      }

      delivery
    },
  )
}

test "the archives that answer make one notice between them" {
  var app = App {}
  expect app.run([:found([ann]), :lost(:timed_out), :found([reindexed(ann, "9"), tom])])
    == :reported(2)
  expect app.run([:found([respelled(ann, "Hail"), tom])]) == :nothing_new
  expect app.inbox == ["Ann and Tom"] and app.disk == app.history
  expect app.history.reports.all(report => report.is_confirmed)
}

test "a run with no answer changes nothing" {
  var app = App {}
  expect app.run([:found([ann])]) == :reported(1)
  before = app
  expect app.run([:lost(:failed("closed")), :lost(:timed_out)]) == :no_answer and app == before
}

test "a notice that wasn't delivered is sent at the next run" {
  var app = App {}
  expect app.run([:found([ann])], :not_delivered("mail is down")) == :not_delivered("mail is down")
  expect app.history.reports == [] and not app.history.has_seen(ann) and app.disk == app.history
  expect app.run([:found([ann, tom])]) == :reported(2) and app.inbox == ["Ann and Tom"]
}

test "a notice that may have been delivered is logged as unconfirmed, and isn't sent again" {
  var app = App {}
  expect app.run([:found([ann])], :unknown("no reply")) == :unconfirmed("no reply")
  expect app.run([:found([ann, tom])]) == :reported(1) and app.inbox == ["Ann", "Tom"]
  expect app.disk.reports.map(report => report.is_confirmed) == [false, true]
}

test "nothing is sent until it has been saved" {
  var app = App {}
  expect app.run([:found([ann])], saves: 0) == :not_saved("disk full") and app.inbox == []
  expect app.run([:found([ann])]) == :reported(1)
}

test "a restart doesn't repeat a notice whose confirmation wasn't saved" {
  var app = App {}
  expect app.run([:found([ann])], saves: 1) == :not_saved("disk full")
  app.history = app.disk
  expect app.run([:found([ann])]) == :nothing_new and app.inbox == ["Ann"]
}

test "a correction is remembered even if that run's notice fails" {
  var app = App {}
  expect app.run([:found([ann])]) == :reported(1)
  corrected = respelled(ann, "Hail")
  expect app.run([:found([corrected, tom])], :not_delivered("down")) == :not_delivered("down")
  expect app.run([:found([reindexed(corrected, "9")])]) == :nothing_new
}
