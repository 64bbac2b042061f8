// Groups the steps that have been on exactly the same trips. No total would change if cost moved
// from one such step to another.

// Two steps are in one group if they have the same label.
pub type Groups { labels: List<Size> }

pub spec fn Groups.step_count(self) -> Int { @labels.size }

pub spec fn Groups.are_together(self, a: Int, b: Int) -> Bool { @labels.get(a) == @labels.get(b) }

pub fn Groups.new(step_count: Size) -> Groups {
  claim result.step_count() == step_count
  claim every a in 0..step_count {
    every b in 0..step_count { result.are_together(a, b) }
  }

  Groups { labels: List.filled(step_count, 0) }
}

// Parts the steps that a trip took from those that it didn't.
pub fn Groups.split_by(edit self, path: [Size]) {
  claim @step_count() == (old self).step_count()
  claim every a in 0..@step_count() {
    every b in 0..@step_count() {
      @are_together(a, b) == ((old self).are_together(a, b) and path.has(a) == path.has(b))
    }
  }

  taken = Set.of(path)
  @labels = first_positions(List.filled_by(@labels.size, step => (@labels[step], taken.has(step))))
}

// The groups that have more than one step.
pub fn Groups.list(self) -> List<List<Size>> {
  steps: List<Size> = List.filled_by(@labels.size, step => step)
  steps.group_by(step => @labels[step]).values().filter(group => group.size > 1)
}

// For each key, the position of the first one that's equal to it.
fn first_positions(keys: [(Size, Bool)]) -> List<Size> {
  claim result.size == keys.size
  claim every a in 0..keys.size {
    every b in 0..keys.size { (result[a] == result[b]) == (keys[a] == keys[b]) }
  }

  var firsts = Map<(Size, Bool), Size>()
  for at, key in keys {
    invariant every seen, first in firsts { first < at and keys[first] == seen }

    if not firsts.has(key) { firsts[key] = at }
  }

  keys.map(key => firsts[key])
}
