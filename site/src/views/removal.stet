// Removing the dawn that's in the viewer.
import widgets/dialog
import widgets/toasts
import ../rules/diary { Keepsake }
import ../state/nights
import ../state/saving

pub view RemoveButton(dawn: Keepsake) {
  var asked_about: Keepsake? = none
  live is_in_window = dawn.number == nights.number

  // If another tab removes or replaces this dawn, the task is stopped, and its question goes.
  task ask {
    run while @asked_about is not none
    restart on dawn

    if @asked_about == dawn { await ask_to_remove(dawn) }
    @asked_about = none
  }

  <div class="row removal">
    <small class="muted" class.applies={@is_in_window}>
      "This dawn is still in the window, so it can’t be removed until the next evening."
    </small>
    <button disabled={@is_in_window} on.click={@asked_about = dawn}>"Remove"</button>
  </div>
}

fn ask_to_remove(dawn: Keepsake) {
  is_sure = await dialog.confirm(
    "Remove night {dawn.number}?",
    detail: "It will leave the collection for good. Her memory and the other webs won’t change.",
    accept: "Remove night {dawn.number}",
    is_destructive: true,
  )

  if not is_sure { return }
  why_not = match saving.remove(dawn) {
    :done => return
    :already_gone =>
      "Another tab has removed or replaced night {dawn.number}, so nothing was removed here."
    :not_saved =>
      "Night {dawn.number} wasn’t removed, because that couldn’t be saved on this device."
  }

  toasts.show(why_not, kind: :error, duration: 10s)
}
