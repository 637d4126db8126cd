// If the page never hears what became of a call, it takes the same call from the same button for a
// second try, and that isn't saved even if the first has been reversed since. An action that says
// `queue if running` counts every press, so a button that can be reversed saves in one of those.
import calls { CallError }

// A form that edits a value would then take its own unheard save for someone else's change. So it
// looks at what's saved, and carries on if that's what was typed.
pub fn fail_unless_saved(error: CallError, is_saved: fn() -> Bool fails CallError) {
  if error.kind is not :uncertain or not (await is_saved() catch _ { false }) { fail error }
}
