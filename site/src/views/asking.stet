// Asking before a step that can't be undone.
import widgets/dialog
import widgets/toasts
import ../game

pub const too_late = "The night has moved on in another tab, so this one has left it alone."

// A yes only counts for the night that was asked about, just as it stood.
pub fn confirm(question: Str, detail: Str, accept: Str, decline: Str = "Cancel") -> Bool {
  claim if result { dialog.confirm returned true }
  claim if result { game.logbook == old game.logbook }

  asked_about = copy game.logbook
  is_yes = await dialog.confirm(question, detail: detail, accept: accept, decline: decline)
  if is_yes and game.logbook != asked_about {
    toasts.show(too_late)
    return false
  }

  is_yes
}
