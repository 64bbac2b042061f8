// Counts the failures that each step has been blamed for. One that has too many is resting.
import ./options { TripCount }

pub type Strikes { pub readonly limit: TripCount, pub readonly counts: List<Size> }
  claim every method { @limit == old @limit and @counts.size == old @counts.size }

pub fn Strikes.new(step_count: Size, limit: TripCount) -> Strikes {
  claim result.limit == limit and result.counts == List.filled(step_count, 0)

  Strikes { limit, counts: List.filled(step_count, 0) }
}

pub fn Strikes.is_resting(self, step: Size) -> Bool {
  step < @counts.size and @counts[step] >= @limit
}

// Says of each step whether it's open and isn't resting.
pub fn Strikes.usable(self, is_open: [Bool]) -> List<Bool> {
  List.filled_by(is_open.size, step => is_open[step] and not @is_resting(step))
}

// Gives each step of a failed trip a strike, unless one that's resting explains the failure.
// Returns the steps that this puts to rest.
pub fn Strikes.add(edit self, path: [Size]) -> List<Size> {
  proved require every j in 0..path.size { path[j] < @counts.size and not path[..j].has(path[j]) }

  spec is_explained = any step in path { (old self).is_resting(step) }
  claim every step in 0..@counts.size {
    @counts[step] == (old @counts)[step] + Int(path.has(step) and not is_explained)
  }

  claim every step: Size {
    result.has(step) == (@is_resting(step) and not (old self).is_resting(step))
  }

  if @has_resting(path) { return [] }

  for step in path { @counts[step] += 1 }

  path.filter(step => @is_resting(step))
}

// Clears the strikes of a trip's steps. Returns whether any of them was resting.
pub fn Strikes.clear(edit self, path: [Size]) -> Bool {
  claim every step in 0..@counts.size {
    @counts[step] == if path.has(step) { 0 } else { (old @counts)[step] }
  }

  claim result == any step in path { (old self).is_resting(step) }

  had_resting = @has_resting(path)
  for step in path { @counts[step] = 0 }

  had_resting
}

fn Strikes.has_resting(self, path: [Size]) -> Bool { path.any(step => @is_resting(step)) }
