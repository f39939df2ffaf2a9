// Asking before a step that can't be undone.
import widgets/dialog
import ../game

// A yes only counts for the night that was asked about, just as it stood.
pub fn confirm(question: Str, detail: Str, accept: Str, decline: Str = "Cancel") -> Bool {
  claim if result { dialog.confirm returned true }
  claim if result { game.logbook == old game.logbook }

  await dialog.confirm(question, detail: detail, accept: accept, decline: decline)
}
