// Saving, when the page may never hear what became of a call. It then takes the same call from the
// same button for a second try, and that isn't saved even if the first has been reversed since.
//
// So a button that can be reversed saves in an action that says `queue if running`, which counts
// every press. That's often the action's only job. src/pressing_again.tests tries each one.
// A button that mustn't act twice sends a OnceId instead (share/once_id.stet).
import calls { CallError }

// A form that edits a value would then take its own unheard save for someone else's change. So
// after lost replies this asks `is_saved`, and carries on if what's saved is what was typed.
pub fn save_edit(save: fn() fails CallError, is_saved: fn() -> Bool fails CallError) {
  await save() catch error {
    if error.kind is not :uncertain or not (await is_saved() catch _ { false }) { fail error }
  }
}
