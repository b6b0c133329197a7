// Every level as numbers, for exact entry.
import fields
import icons { Icon }
import extra/data_table
import widgets/toasts
import ./field { Field }
import ./profile { Curve, Height, Level, Temperature }
import ./roster { LevelId }
import ./saved
import ./shown
import ./slot

data Row { id: LevelId, index: Size, level: Level }
Row is fields.Fields

live columns = [
  own_column("height", "Height (m)"),
  own_column("temperature", "Temperature (°C)"),
  own_column("dew_point", "Dew point (°C)"),
  own_column("bubble", "Bubble (°C)"),
  data_table.actions_column("Add or remove", width: 96),
]

fn own_column(name: Str, label: Str) -> data_table.Column {
  data_table.column(name, label, sortable: false, has_data: false)
}

// The highest level comes first, as on the chart.
live rows = List
  .filled_by(shown.readings.levels.size, index => Row {
    id: shown.roster.ids[index],
    index,
    level: shown.readings.levels[index],
  })
  .reversed()

pub view ReadingsTable() {
  live table = data_table.table(@rows, row => "{row.id}", @columns, is_paged: false)

  <data_table.Table
    table={@table}
    label="Readings"
    cards={false}
    class="readings"
    style.max-height="48rem"
  >
    view cell(row, column) {
      match column {
        "height" => <HeightField row={row}/>
        "temperature" => <CurveField row={row} curve={:temperature}/>
        "dew_point" => <CurveField row={row} curve={:dew_point}/>
        "bubble" => <BubbleTemperature height={row.level.height}/>
        else => <RowButtons row={row}/>
      }
    }
  </data_table.Table>
}

view HeightField(row: Row) {
  fn enter(height: Height) {
    saved.adjust_level(row.id, (it, index) => {
      it.move(index, height)
      if it.levels[index].height != height {
        toasts.show("A level has to stay between its neighbors.")
      }
    })
  }

  <Field
    key={slot.outside_changes}
    reading="{row.level.height}"
    inputmode="numeric"
    aria-label="Level {row.index} height"
    disabled={not shown.readings.is_inner(row.index)}
    value={row.level.height}
    on.change={enter(value)}
  />
}

view CurveField(row: Row, curve: Curve) {
  fn enter(degrees: Temperature) {
    saved.adjust_level(row.id, (it, index) => {
      it.set(index, curve, degrees)
      if it.levels[index].value(curve) != degrees {
        toasts.show("The dew point can't be above the temperature.")
      }
    })
  }

  current = row.level.value(curve)
  original = saved.sounding.morning.levels.first_where(level => level.height == row.level.height)

  <Field
    key={slot.outside_changes}
    reading="{current}"
    aria-label="Level {row.index} {curve.label.lower_ascii()}"
    value={current}
    on.change={enter(value)}
  />
  if original is some(level) and level.value(curve) != current {
    <small>"was {level.value(curve)}"</small>
  }
}

view BubbleTemperature(height: Height) {
  parcel = shown.forecast.parcel_at(height)

  <span class="bubble" class.warm={parcel.excess() > 0.0} class.cold={parcel.excess() < 0.0}>
    "{parcel.temperature.round_to(1).to_fixed(1)}"
  </span>
}

view RowButtons(row: Row) {
  place = "{row.level.height.with_commas()} m"

  if shown.readings.has_room_above(row.index) {
    <button
      class="icon ghost small"
      aria-label="Add a level above {place}"
      data-tip="Add a level above"
      on.click={saved.adjust_level(row.id, (it, index) => it.add_above(index))}
    >
      <Icon name={icons.plus}/>
    </button>
  }
  if shown.readings.is_inner(row.index) {
    <button
      class="icon ghost small"
      aria-label="Remove the level at {place}"
      data-tip="Remove this level"
      on.click={saved.adjust_level(row.id, (it, index) => it.remove(index))}
    >
      <Icon name={icons.trash_2}/>
    </button>
  }
}
