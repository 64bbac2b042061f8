// Outages in networks of several stages, with the default options.
import routes { Learner, Step }

// The step "2:0" is the first choice in the third stage.
fn stages(count: Size) -> Learner {
  steps = List.filled_by(3 * count, i => Step {
    name: "{i / 3}:{i % 3}",
    from: "{i / 3}",
    to: "{i / 3 + 1}",
  })

  Learner.new("0", "{count}", steps)
}

// How many trips in a row fail, up to `limit`, when a path works just if it takes all of `needed`.
fn Learner.failures_until(edit self, needed: [Text], limit: Int) -> Int {
  for count in 0..limit {
    next = @next_path() else panic("no step is closed")
    if needed.all(step => next.path.has(step)) { return count }
    @report_failure(next.path)
  }

  limit
}

test "after everything has failed, the one path that works is found" {
  var learner = stages(3)
  expect learner.failures_until(["no such step"], 200) == 200
  working: List<Text> = ["0:{each(0..3)}", "1:{each(0..3)}", "2:{each(0..3)}"]
  expect learner.failures_until(working, 500) < 500
}

test "so is a way through ten stages, with one choice working in the first and one in the last" {
  var learner = stages(10)
  expect learner.failures_until(["no such step"], 200) == 200
  expect learner.failures_until(["0:{each(0..3)}", "9:{each(0..3)}"], 500) < 500
}
