// Keeps what the totals have taught.
import ./fit { Fit }
import ./groups { Groups }

pub type Memory { pub readonly fit: Fit, pub readonly groups: Groups }
  claim @groups.step_count() == @fit.costs.size
  claim every method { @fit.costs.size == old @fit.costs.size }

pub fn Memory.new(step_count: Size) -> Memory {
  Memory { fit: Fit.new(step_count), groups: Groups.new(step_count) }
}

pub fn Memory.add(edit self, path: [Size], total: F64) {
  @fit.add(path, total)
  @groups.split_by(path)
}
