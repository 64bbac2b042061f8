// Keeps count of the failures that each step has been in, and rests the steps that have too many.
import ./explorer { Options }

type Standing = strikes(Size) | resting

pub type Rests { options: Options, standings: List<Standing> }

pub fn Rests.new(options: Options, step_count: Size) -> Rests {
  Rests { options, standings: List.filled(step_count, :strikes(0)) }
}

pub fn Rests.is_resting(self, step: Size) -> Bool { @standings.get(step) is some(:resting) }

pub fn Rests.list(self) -> List<Size> {
  List<Size>.filled_by(@standings.size, step => step).filter(step => @is_resting(step))
}

// Gives each step of a failed trip a strike, unless one that's resting explains the failure.
pub fn Rests.strike(edit self, path: [Size]) {
  if path.any(step => @is_resting(step)) { return }

  for step in path {
    :strikes(count) = @standings[step] else continue
    @standings[step] = if count + 1 < @options.strikes_to_rest {
      :strikes(count + 1)
    } else {
      :resting
    }
  }
}

// Clears the strikes and ends the rests of a trip's steps, since they all worked.
pub fn Rests.clear(edit self, path: [Size]) {
  for step in path { @standings[step] = :strikes(0) }
}
