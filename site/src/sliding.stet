// Follows whichever slider she's holding.
import ./change { Draft }
import ./preview

// The browser goes on moving a slider whose drag was abandoned, until it's let go.
type Hold = free | held | abandoned

var hold = Hold.free

pub fn begin() { @hold = :held }

pub fn move_to(draft: Draft) {
  if @hold != :abandoned { preview.show(:slider, draft) }
}

pub fn release() { @hold = :free }

pub fn cancel() {
  release()
  preview.cancel(:slider)
}

pub fn abandon() {
  if @hold == :held { @hold = :abandoned }
  preview.cancel(:slider)
}
