import json
import ./helpers { profile_of }
import ./samples { Sample }

// With only three profiles, a step often repeats an earlier one, and changes nothing.
type Shape = low | tall | kinked
type Step = adjust(Shape) | restore | open(Day) | open_own(Shape) | undo | redo

fn Shape.readings(self) -> Profile {
  match self {
    :low => profile_of([(0, 9.0, 5.0), (10, 9.0, 5.0)])
    :tall => profile_of([(0, 21.3, 14.7), (9000, -40.0, -50.0)])
    :kinked => profile_of([(0, 21.3, 14.7), (500, 25.0, 0.1), (9000, -40.0, -50.0)])
  }
}

fn Step.change(self) -> Change {
  match self {
    :adjust(shape) => :adjust(shape.readings())
    :restore => :restore
    :open(day) => :open(day)
    :open_own(shape) => :open_own(shape.readings())
    :undo => :undo
    :redo => :redo
  }
}

// The model keeps no copy of a sample's morning, and only the adjustments that differ from it.
data Plain { day: Day = Sample.loaded_gun, own: Shape? = none, adjusted: Map<Day, Shape> = Map() }

fn Plain.after(take self, step: Step) -> Plain {
  match step {
    :adjust(shape) if @day is not none or shape != @own => @adjusted[@day] = shape
    :adjust(_) | :restore => _ = @adjusted.swap_remove(@day)
    :open(day) => if day is not none or @own is not none { @day = day }
    :open_own(shape) => {
      @day = none
      @own = shape
      _ = @adjusted.swap_remove(none)
    }
    :undo | :redo => {}
  }

  self
}

fn expect_same(desk: Desk, plain: Plain) {
  expect desk.day == plain.day and desk.has_own() == (plain.own is not none)
  for day in Sample.all.map(sample => some(sample)) + [none] {
    morning = day?.readings() else plain.own?.readings() else continue
    var opened = copy desk
    opened.open(day)
    expect opened.sounding.morning == morning
    expect opened.sounding.adjusted == (plain.adjusted.get(day)?.readings() else morning)
  }
}

fn follow(steps: [Step]) {
  var desk = Desk(), history = History.new()
  var versions: List<Plain> = [Plain {}], at = 0
  for step in steps {
    step.change().apply(edit desk, edit history)
    next = versions[at].after(step)
    if next != versions[at] {
      versions.truncate(at + 1)
      versions.push(next)
      at += 1
    }

    if step == :undo { at = max(at - 1, 0) }
    if step == :redo { at = min(at + 1, versions.size - 1) }
    expect_same(desk, versions[at])
    expect_same(json.decode<Desk>(json.encode(desk)), versions[at])
  }
}

test "every day's readings follow a plain list of versions" (steps: List<Step>) { follow(steps) }

test "undoing a second import brings back the first one's morning, however far back it is" {
  work: List<Step> = [
    :open_own(:tall), :adjust(:low), :open(Sample.desert), :adjust(:low), :open_own(:kinked),
    :adjust(:tall), :open(Sample.tropical),
  ]
  depth = each(0..=8)
  follow(work + List.filled(depth, Step.undo) + [:open(none), :restore])
  follow(work + List.filled(8, Step.undo) + List.filled(depth, Step.redo) + [:open(none), :restore])
}
