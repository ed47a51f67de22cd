// What the page says when a change isn't saved, or a save can't be read.
import widgets/toasts
import ./saved_moves

// Nothing reads this number. It changes only to restart the task below, which brings back a notice
// that has been dismissed.
var change_count = 0

pub fn warn_again_if_unsaved() { @change_count += 1 }

// The slot's own notice would stay dismissed for as long as saving went on failing. This toast has
// a button because only that kind goes when its task is stopped, so there's never more than one.
task warn_of_unsaved_change {
  run while saved_moves.has_failed
  restart on @change_count

  text = "Your changes couldn't be saved on this device."
  _ = await toasts.show_with_button(text, "OK", kind: :error, duration: 0s)
}

pub fn tell_of_clash() {
  toasts.show("Another tab had changed the moves, so that wasn't done. Here are the latest.")
}

// Only what the page opens on counts. If the text is damaged later, its moves are still shown.
pub var warns_of_unreadable_save = saved_moves.is_unreadable

pub fn dismiss_unreadable_save() { @warns_of_unreadable_save = false }

task end_notice_of_unreadable_save {
  run while saved_moves.has_value

  dismiss_unreadable_save()
}
