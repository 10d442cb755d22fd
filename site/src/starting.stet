// Starting again, which can't be undone.
import widgets/dialog
import ./constellations { Constellation }
import ./following
import ./hand
import ./selection
import ./session

pub action start_again(constellation: Constellation) {
  skip if running

  if hand.has_work_to_lose() {
    is_agreed = await dialog.confirm(
      "Start again from {constellation.label}?",
      detail: "Your sky and your best time will be lost, and this can't be undone.",
      accept: "Start again",
      decline: "Keep my sky",
      is_destructive: true,
    )
    if not is_agreed { return }
  }

  hand.forget()
  session.restart(constellation)
  selection.reset()
  following.forget()
}
