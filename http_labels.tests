import grants { FakeSite }
import json
import web
import ./calibrator { Calibrator, Label, Policy, Prediction }
import ./tests/helpers { problem_of }

with calibrator

fn fetch_from(reply: web.SendResult) -> LabelSource.fetch {
  with grants.Site = FakeSite { replies: [reply] }, LabelSource = HttpLabels {} {
    LabelSource.fetch("")
  }
}

test "a pull follows the service's cursors, which can't change the address" {
  var site = FakeSite {
    replies: [
      web.reply(
        200,
        `{"labels":[{"id":"a","outcome":"positive"}],"cursor":"1&x=/","has_more":true}`,
      ),
      web.reply(200, `{"labels":[{"id":"b","outcome":"negative"}],"cursor":"2","has_more":false}`),
    ],
  }

  var maps = Calibrator.new(Policy { grace_period: 1h, half_life: 1h, early_labels: :count })
  with grants.Site = edit site, LabelSource = HttpLabels {} {
    expect maps.retrain(Clock.now()).counts.unmatched_labels == 2
  }

  expect site.sent.map(request => request.path) == ["/labels?cursor=", "/labels?cursor=1%26x%3D%2F"]
}

test "a page whose labels are null is empty, but one with no labels at all is refused" {
  var site = FakeSite {
    replies: [
      `{"labels":[{"id":"a","outcome":"positive"}],"cursor":"1","has_more":true}`,
      `{"labels":null,"cursor":"2","has_more":false}`,
      `{"cursor":"3","has_more":false}`,
      `{"labels":[],"cursor":"2","has_more":false}`,
    ].map(body => web.reply(200, body)),
  }

  calibrator.record(["a", "b"].map(id => Prediction { id, score: 0.5, at: Moment.epoch() }))
  policy = Policy { grace_period: 48h, half_life: 24h, early_labels: :hold, smoothing: 10 }
  var maps = Calibrator.new(policy)
  now = Moment.epoch() + 48h
  with grants.Site = edit site, LabelSource = HttpLabels {} {
    expect maps.retrain(now) succeeds
    expect maps.probability(0.5) == 0.5
    expect maps.retrain(now) fails :label_source(_)
    expect maps.probability(0.5) == 0.5
    maps.pull()
  }

  expect site.sent.map(request => request.path)
    == ["", "1", "2", "2"].map(cursor => "/labels?cursor={cursor}")
}

test "a retrain's problem says that a reply had no list of labels" {
  site = FakeSite { replies: [web.reply(200, `{"cursor":"3","has_more":false}`)] }
  var maps = Calibrator.new(Policy { grace_period: 48h, half_life: 24h, early_labels: :hold })
  with grants.Site = take site, LabelSource = HttpLabels {} {
    expect problem_of(() => maps.retrain(Clock.now()))
      == "the label source failed: "
        + "labels: the response isn't the expected JSON: it has no list of labels"
  }
}

test "a page may have fields that we don't know" {
  body = `{"labels":[{"id":"a","outcome":"negative","by":"ann"}],"cursor":"1","has_more":false}`
  expect fetch_from(web.reply(200, body)) == :page(LabelPage {
    labels: [Label { id: "a", outcome: :negative }],
    cursor: "1",
    has_more: false,
  })
}

test "a large page is passed on whole" {
  labels = List.filled_by(12_000, n => Label { id: "{n}", outcome: :positive })
  page = LabelPage { labels, cursor: "c".repeat(5000), has_more: true }
  expect fetch_from(web.reply(200, json.encode(page))) == :page(page)
}

test "an error or a bad page is never taken for an empty one" {
  reply = each(
    web.reply(404),
    web.reply(503, `{"labels":[],"cursor":"1","has_more":false}`),
    web.reply(200, `{"cursor":"1","has_more":false}`),
    web.reply(200, `{"labels":[],"cursor":"1"}`),
    web.reply(200, `{"labels":[{"id":"a","outcome":"maybe"}],"cursor":"1","has_more":false}`),
  )

  expect fetch_from(reply) is :failed(_)
}

test "a page is taken just when all its fields are there, and only its labels may be null" {
  one_label = `[{"id":"a","outcome":"positive"}]`
  good_labels = each(some(one_label), `[]`, `null`, none)
  labels = good_labels else each(some(`[null]`), `[{"id":"a","outcome":null}]`, `{}`, `""`, none)
  cursor = each(some(`"1"`), `null`, none)
  has_more = each(some(`true`), `null`, none)
  fields = [("labels", labels), ("cursor", cursor), ("has_more", has_more)]
  members = fields.filter_map(((name, value)) => "{json.quote(name)}:{try value}")
  answer = fetch_from(web.reply(200, "\{{members.join(",")}}"))

  if good_labels is not none and cursor == `"1"` and has_more == `true` {
    expected: List<Label> = if labels == one_label {
      [Label { id: "a", outcome: :positive }]
    } else {
      []
    }

    expect answer == :page(LabelPage { labels: expected, cursor: "1", has_more: true })
  } else {
    expect answer is :failed(_)
  }
}

data SilentSite {}

SilentSite is grants.Site {
  fn send(self, _service: Str, _path: Str, _request: web.Request) -> grants.Site.send {
    _ = tasks.sleep(24h)
    :canceled
  }
}

test "a silent service times out, and a canceled call isn't blamed on it" {
  with grants.Site = SilentSite {}, LabelSource = HttpLabels {} {
    expect LabelSource.fetch("") == :timed_out
    _ = tasks.race(
      () => { _ = tasks.sleep(1s) },
      () => { expect LabelSource.fetch("") == :canceled },
    )
  }
}
