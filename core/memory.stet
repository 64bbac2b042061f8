// Keeps what the totals have taught, and forgets old ones a batch at a time.
//
// Subtracting a trip from a fit would mean storing it, and would leave its rounding behind. So the
// batch that's being filled is also learned by itself, and replaces the rest once it's full.
import ./explorer { TripCount }
import ./fit { Fit }
import ./groups { Groups }

// What's been learned from just the totals since the last batch was filled.
type Batch { size: TripCount, fit: Fit, groups: Groups }
  claim @groups.step_count() == @fit.costs.size

fn Batch.new(size: TripCount, step_count: Size) -> Batch {
  Batch { size, fit: Fit.new(step_count), groups: Groups.new(step_count) }
}

// `fit` and `groups` are of every total that's remembered. With no `batch`, that's all of them.
pub type Memory { pub readonly fit: Fit, pub readonly groups: Groups, batch: Batch? }
  claim @groups.step_count() == @fit.costs.size
  claim every method { @fit.costs.size == old @fit.costs.size }

pub fn Memory.new(step_count: Size, batch_size: TripCount?) -> Memory {
  Memory {
    fit: Fit.new(step_count),
    groups: Groups.new(step_count),
    batch: batch_size.map(size => Batch.new(size, step_count)),
  }
}

// Learns a trip's total. Returns whether any older ones were forgotten.
pub fn Memory.add(edit self, path: [Size], total: F64) -> Bool {
  @fit.add(path, total)
  @groups.split_by(path)

  edit batch = @batch else return false
  batch.fit.add(path, total)
  batch.groups.split_by(path)
  if batch.fit.trip_count < batch.size { return false }

  // The first batch has none before it to forget.
  forgets = @fit.trip_count > batch.size
  full = replace(edit batch, Batch.new(batch.size, @fit.costs.size))
  @fit = full.fit
  @groups = full.groups
  forgets
}
