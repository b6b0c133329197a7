import json
import ./helpers { profile_of }
import ./mixing { mix, warmest_high }
import ./samples { Sample }

// With only three profiles, a step often repeats an earlier one, and changes nothing.
type Shape = low | tall | kinked
type High = freezing | mild | scorching

type Step =
  | adjust(Shape)
  | press
  | set_high(High)
  | restore
  | open(Day)
  | open_own(Shape)
  | undo
  | redo

fn Shape.readings(self) -> Profile {
  match self {
    :low => profile_of([(0, 9.0, 5.0), (10, 9.0, 5.0)])
    :tall => profile_of([(0, 21.3, 14.7), (9000, -40.0, -50.0)])
    :kinked => profile_of([(0, 21.3, 14.7), (500, 25.0, 0.1), (9000, -40.0, -50.0)])
  }
}

fn High.degrees(self) -> Degrees {
  match self {
    :freezing => -5.0
    :mild => 30.0
    :scorching => 70.0
  }
}

// A press leaves the readings that are shown as they are.
fn Step.change(self, desk: Desk) -> Change {
  match self {
    :adjust(shape) => :adjust(shape.readings())
    :press => :adjust(desk.sounding.afternoon().readings)
    :set_high(high) => :set_high(high.degrees())
    :restore => :restore
    :open(day) => :open(day)
    :open_own(shape) => :open_own(shape.readings())
    :undo => :undo
    :redo => :redo
  }
}

// The model keeps no copy of a sample's morning, and only the adjustments that differ from it.
// It only keeps a high that mixes something.
data Plain {
  day: Day = Sample.loaded_gun,
  own: Shape? = none,
  adjusted: Map<Day, Shape> = Map(),
  highs: Map<Day, Degrees> = Map(),
}

fn Plain.morning(self, day: Day) -> Profile? { day?.readings() else @own?.readings() }

fn Plain.unmixed(self, day: Day) -> Profile {
  @adjusted.get(day)?.readings() else @morning(day) else panic("that day has readings")
}

fn Plain.after(take self, step: Step) -> Plain {
  if step is :adjust(_) | :set_high(_) | :restore { _ = @highs.swap_remove(@day) }
  match step {
    :adjust(shape) if @day is not none or shape != @own => @adjusted[@day] = shape
    :adjust(_) | :restore => _ = @adjusted.swap_remove(@day)
    :open(day) => if day is not none or @own is not none { @day = day }
    :open_own(shape) => {
      @day = none
      @own = shape
      _ = @adjusted.swap_remove(none)
      _ = @highs.swap_remove(none)
    }
    :set_high(high) => {
      unmixed = @unmixed(@day)
      stopped = min(high.degrees(), warmest_high(unmixed))
      if stopped > unmixed.surface().temperature { @highs[@day] = stopped }
    }
    :press | :undo | :redo => {}
  }

  self
}

fn expect_same(desk: Desk, plain: Plain) {
  expect desk.day == plain.day and desk.has_own() == (plain.own is not none)
  for day in Sample.all.map(sample => some(sample)) + [none] {
    morning = plain.morning(day) else continue
    var opened = copy desk
    opened.open(day)
    expect opened.sounding.morning == morning
    unmixed = plain.unmixed(day)
    expect opened.sounding.unmixed == unmixed
    expect opened.sounding.afternoon().readings
      == (plain.highs.get(day).map(high => mix(unmixed, high).readings) else unmixed)
  }
}

fn follow(steps: [Step]) {
  var desk = Desk(), history = History.new()
  var versions: List<Plain> = [Plain {}], at = 0
  for step in steps {
    step.change(desk).apply(edit desk, edit history)
    next = versions[at].after(step)
    if next != versions[at] {
      versions.truncate(at + 1)
      versions.push(next)
      at += 1
    }

    if step == :undo { at = max(at - 1, 0) }
    if step == :redo { at = min(at + 1, versions.size - 1) }
    expect_same(desk, versions[at])
    expect_same(json.decode<Desk>(json.encode(desk)), versions[at])
  }
}

test "every day's readings follow a plain list of versions" (steps: List<Step>) { follow(steps) }

test "undoing a second import brings back the first one's morning, however far back it is" {
  work: List<Step> = [
    :open_own(:tall), :adjust(:low), :open(Sample.desert), :adjust(:low), :open_own(:kinked),
    :adjust(:tall), :open(Sample.tropical),
  ]
  depth = each(0..=8)
  follow(work + List.filled(depth, Step.undo) + [:open(none), :restore])
  follow(work + List.filled(8, Step.undo) + List.filled(depth, Step.redo) + [:open(none), :restore])
}
