// README.md's advice on batch sizes, when totals come in late.
import routes { Learner, Options, Step }

// `lag` is how many more suggestions are made while a trip is under way.
fn advised_batch_size(set_size: Int, min_trips: Int, _lag: Int) -> Int { 20 * set_size * min_trips }

// Runs trips that work, and says of each whether it explored.
fn Learner.run(edit self, count: Size, lag: Int, total_of: fn(List<Text>) -> F64) -> List<Bool> {
  var under_way = Deque<List<Text>>()
  List.filled_by(count, _ => {
    next = @next_path() else panic("no step is closed")
    under_way.push_back(next.path)
    if under_way.size > lag and under_way.pop_front() is some(path) {
      @report(path, total_of(path))
    }

    next.is_exploring
  })
}

const delays = [[12.0, 7.0, 19.0], [31.0, 40.0, 24.0], [35.0, 50.0, 43.0]]

// The step "2:0" is the first choice in the third stage.
fn true_total(path: [Text]) -> F64 {
  path.sum(name => delays[Int(name[0] - '0')][Int(name[2] - '0')])
}

test "at the advised batch size, few trips explore on three stages, however late their totals" {
  set_time_limit(120s)
  lag = each(0, 10, 100)
  steps =
    List.filled_by(9, i => Step { name: "{i / 3}:{i % 3}", from: "{i / 3}", to: "{i / 3 + 1}" })

  var learner = Learner.new("0", "3", steps, Options { batch_size: advised_batch_size(7, 1, lag) })
  expect learner.exploring_set().size == 7

  trips = learner.run(100_000, lag, path => true_total(path))
  expect trips[50_000..].count(is_exploring => is_exploring) <= 3000
}
