// Groups the steps that have been on exactly the same trips. No total would change if cost moved
// from one such step to another.

// Two steps are in one group if they have the same label.
pub type Groups { labels: List<Size> }

pub spec fn Groups.step_count(self) -> Int { @labels.size }

pub spec fn Groups.are_together(self, a: Int, b: Int) -> Bool { @labels.get(a) == @labels.get(b) }

// Whether these are all the steps of one group, in order.
pub spec fn Groups.is_whole_group(self, steps: [Size]) -> Bool {
  steps.size > 0
    and (every step in steps { step < @step_count() })
    and (every step in 0..@step_count() { steps.has(step) == @are_together(step, steps[0]) })
    and every j in 0..steps.size {
      every i in 0..j { steps[i] < steps[j] }
    }
}

pub fn Groups.new(step_count: Size) -> Groups {
  claim result.step_count() == step_count
  claim every a in 0..step_count {
    every b in 0..step_count { result.are_together(a, b) }
  }

  Groups { labels: List.filled(step_count, 0) }
}

// Parts the steps that a trip took from those that it didn't.
pub fn Groups.split_by(edit self, path: [Size]) {
  claim @step_count() == (old self).step_count()
  claim every a in 0..@step_count() {
    every b in 0..@step_count() {
      @are_together(a, b) == ((old self).are_together(a, b) and path.has(a) == path.has(b))
    }
  }

  taken = Set.of(path)
  @labels = first_positions(List.filled_by(@labels.size, step => (@labels[step], taken.has(step))))
}

// The groups that have more than one step.
pub fn Groups.list(self) -> List<List<Size>> {
  claim every group in result { group.size > 1 and @is_whole_group(group) }
  claim every a in 0..@step_count() {
    every b in 0..@step_count() {
      if a != b and @are_together(a, b) {
        any group in result { group.has(a) and group.has(b) }
      }
    }
  }

  claim every j in 0..result.size {
    every i in 0..j { not @are_together(result[i][0], result[j][0]) }
  }

  steps: List<Size> = List.filled_by(@labels.size, step => step)
  by_label = steps.group_by(step => @labels[step])
  prove every label, group in by_label {
    identical(group, steps.filter(step => @labels[step] == label))
  }

  prove every label, group in by_label {
    every step in group { step < @labels.size and @labels[step] == label }
  }

  prove every label, group in by_label {
    every step in 0..@labels.size {
      if @labels[step] == label { steps[step] == step and group.has(step) }
    }
  }

  prove every _, group in by_label { @is_whole_group(group) }
  prove every step in 0..@labels.size {
    steps[step] == step and by_label.has(@labels[step]) and by_label[@labels[step]].has(step)
  }

  all = by_label.values()
  prove every group in all { @is_whole_group(group) }
  prove every step in 0..@labels.size { all.has(by_label[@labels[step]]) }
  prove every i in 0..all.size { @labels[all[i][0]] == by_label.entry_list()[i].key }
  prove every j in 0..all.size {
    every i in 0..j { not @are_together(all[i][0], all[j][0]) }
  }

  all.filter(group => group.size > 1)
}

// For each key, the position of the first one that's equal to it.
fn first_positions(keys: [(Size, Bool)]) -> List<Size> {
  claim result.size == keys.size
  claim every a in 0..keys.size {
    every b in 0..keys.size { (result[a] == result[b]) == (keys[a] == keys[b]) }
  }

  var firsts = Map<(Size, Bool), Size>()
  for at, key in keys {
    invariant every seen, first in firsts { first < at and keys[first] == seen }

    if not firsts.has(key) { firsts[key] = at }
  }

  keys.map(key => firsts[key])
}
