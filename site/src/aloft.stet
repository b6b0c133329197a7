// The buttons that lift and sink the air aloft.
import icons { Icon }
import ./profile { Shift }
import ./saved
import ./shown
import ./wording

pub view AirAloft() {
  <div class="aloft" role="group" aria-labelledby="aloft-title">
    <span id="aloft-title">"Air aloft"</span>
    for shift in Shift.all {
      <button
        class="small"
        disabled={not shown.readings.can_shift(shift)}
        on.click={saved.adjust(it => it.shift(shift))}
      >
        <Icon name={if shift == :lift { icons.arrow_up } else { icons.arrow_down }}/>{shift.label}
      </button>
    }
    <p id="room-aloft" role="status">
      {wording.room_aloft(shown.readings.has_room_to(:lift), shown.readings.has_room_to(:sink))}
    </p>
  </div>
}
