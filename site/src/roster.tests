import ./helpers { profile_of }

fn sounding_at(heights: [Int]) -> Sounding {
  Sounding(profile_of(heights.map(height => (height, 20.0, 10.0))))
}

// For each level afterward, the index that it had before.
fn origins(before: Sounding, after: Sounding) -> List<Size?> {
  roster = Roster(before)
  roster.following(after).ids.map(id => roster.ids.find(id))
}

test "a level keeps its id as others come and go, and as it's moved" {
  before = sounding_at([0, 100, 200, 900])
  expect origins(before, sounding_at([0, 50, 100, 200, 900])) == [0, none, 1, 2, 3]
  expect origins(before, sounding_at([0, 200, 900])) == [0, 2, 3]
  expect origins(before, sounding_at([0, 200, 500, 900])) == [0, 2, none, 3]
  expect origins(before, sounding_at([0, 199, 200, 900])) == [0, 1, 2, 3]
}

test "a level keeps its id when it's lifted or sunk to where another was, and when that's undone" {
  before = sounding_at([0, 100, 200, 300, 350])
  after = Sounding(before.unmixed.shifted(each(Shift.all)))
  expect origins(before, after) == [0, 1, 2, 3, 4] and origins(after, before) == [0, 1, 2, 3, 4]
}
