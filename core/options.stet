// The choices that a caller makes when it creates a Learner.

pub type TripCount = Int where it >= 1

// How much to explore, how to treat steps that fail, and when to forget.
pub data Options {
  // A path of the exploring set is tried until its total is known as well as this many trips along
  // it would tell. Trips along other paths count, so far as they share its steps.
  min_trips: TripCount = 1,
  // Whether to go on revisiting the exploring set after that, more and more rarely. Without it, a
  // few unlucky trips can hide the best path for good.
  keeps_exploring: Bool = true,
  // A step rests once it has been blamed for this many failures, with no total in between.
  strikes_to_rest: TripCount = 3,
  // The number of suggestions between a resting step's retries starts at 1, and doubles up to this.
  longest_wait: TripCount = 256,
  // If this is set, totals are counted off in batches of this size, and the one that fills a batch
  // forgets the batch before it. A smaller size follows a change sooner, with noisier estimates.
  batch_size: TripCount? = none,
}
