type SmallStep = Size where it < 5

test "steps are listed together exactly when they were on the same trips" (
  trips: List<List<SmallStep>>,
) {
  var groups = Groups.new(5)
  for trip in trips { groups.split_by(trip.map(step => Size(step))) }

  listed = groups.list()
  expect listed.all(group => group.size > 1)
  for a in 0..5 {
    for b in 0..a {
      same_trips = trips.all(trip => trip.has(a) == trip.has(b))
      expect listed.count(group => group.has(a) and group.has(b)) == Int(same_trips)
    }
  }
}
