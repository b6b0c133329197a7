// A drag on the chart or of a slider is shown as it goes, and only saved when it ends. So one
// that's interrupted changes nothing.
import ./change { Draft }
import ./dragging
import ./saved
import ./sliding

pub type Source = chart | slider

// Two pointers can hold the chart and a slider at once. The chart's draft is then the one that
// counts, and the slider's comes back if that's canceled, as a palm's touch is.
var drafts = Map<Source, Draft>()

pub live draft: Draft? = @drafts.get(:chart) else @drafts.get(:slider)

pub fn show(source: Source, change: Draft) { @drafts[source] = change }

pub fn cancel(source: Source) { _ = @drafts.swap_remove(source) }

pub fn keep() {
  if @draft is some(change) { saved.keep(change) }
}

// Escape does this, and so does any change to the desk, since a draft is of the desk as it was.
pub fn abandon() {
  dragging.abandon()
  sliding.abandon()
}
