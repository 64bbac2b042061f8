// Keeps what the totals have taught, and forgets old ones a batch at a time.
//
// Subtracting a trip from a fit would mean storing it, and would leave its rounding behind. So the
// batch that's being filled is also learned by itself, and replaces the rest once it's full.
import ./fit { Fit }
import ./groups { Groups }
import ./options { TripCount }

pub data Trip { path: List<Size>, total: F64 }

// What's been learned from just the totals since the last batch was filled.
type Batch { size: TripCount, fit: Fit, groups: Groups }

// `fit` and `groups` are of every total that's remembered. With no `batch`, that's all of them.
// `trips` lists those totals for the claims, and isn't stored.
pub type Memory {
  pub readonly fit: Fit,
  pub readonly groups: Groups,
  pub readonly trips: ProofOnly<List<Trip>> = proof_only([]),
  batch: Batch?,
}
  claim @groups.step_count() == @fit.costs.size
  claim is_learned_from(@fit, @groups, @trips)
  claim if @batch is some(batch) {
    batch.fit.costs.size == @fit.costs.size
      and batch.groups.step_count() == @fit.costs.size
      and @trips.size < 2 * batch.size
      and is_learned_from(
        batch.fit,
        batch.groups,
        @trips[if @trips.size < batch.size { 0 } else { batch.size }..],
      )
  }
  claim every method {
    @fit.costs.size == old @fit.costs.size and @batch_size() == (old self).batch_size()
  }

pub fn Memory.new(step_count: Size, batch_size: TripCount?) -> Memory {
  claim result.fit.costs.size == step_count and result.batch_size() == batch_size
  claim result.trips.size == 0

  Memory {
    fit: Fit.new(step_count),
    groups: Groups.new(step_count),
    batch: batch_size.map(size => Batch {
      size,
      fit: Fit.new(step_count),
      groups: Groups.new(step_count),
    }),
  }
}

// Learns a trip's total. Returns whether any older ones were forgotten.
pub fn Memory.add(edit self, path: [Size], total: F64) -> Bool {
  claim result == ((old self).next_forgets() > 0)
  claim identical(@trips, (old @trips)[(old self).next_forgets()..] + [Trip { path, total }])

  @fit.add(path, total)
  @groups.split_by(path)
  @trips = proof_only(@trips + [Trip { path, total }])

  edit batch = @batch else return false
  batch.fit.add(path, total)
  batch.groups.split_by(path)
  if batch.fit.trip_count < batch.size { return false }

  // The first batch has none before it to forget.
  forgets = @fit.trip_count > batch.size
  step_count = @fit.costs.size
  @fit = replace(edit batch.fit, Fit.new(step_count))
  @groups = replace(edit batch.groups, Groups.new(step_count))
  @trips = proof_only(@trips[@trips.size - batch.size..])
  forgets
}

// The claims above are written in these terms, which are never compiled.

pub spec fn Memory.batch_size(self) -> TripCount? { @batch?.size }

// How many totals the next one will forget: a whole batch, if it fills the one after.
pub spec fn Memory.next_forgets(self) -> Int {
  if @batch_size() is some(size) and @trips.size + 1 == 2 * size { size } else { 0 }
}

pub spec fn is_learned_from(fit: Fit, groups: Groups, trips: [Trip]) -> Bool {
  identical(some(fit), fit_of(fit.costs.size, trips))
    and fit.trip_count == trips.size
    and (every step: Size {
      fit.has_seen(step) == any trip in trips { trip.path.has(step) }
    })
    and every a in 0..fit.costs.size {
      every b in 0..fit.costs.size {
        groups.are_together(a, b) == every trip in trips { trip.path.has(a) == trip.path.has(b) }
      }
    }
}

// What a new Fit would be after just these trips.
pub spec fn fit_of(step_count: Size, trips: [Trip]) -> Fit? {
  last = trips.last() else return new_fit(step_count)
  with_trip(try fit_of(step_count, trips[..trips.size - 1]), last.path, last.total)
}

// These two are optional so that `fit_of` has a value even for trips that would make them panic.
fn new_fit(step_count: Size) -> Fit? { Fit.new(step_count) }

fn with_trip(take fit: Fit, path: [Size], total: F64) -> Fit? {
  fit.add(path, total)
  fit
}
