// The diary as a file.
import browser
import uploads
import widgets/dialog
import widgets/toasts
import ../rules/diary { count_dawns }
import ../rules/reading { backup_of, read_backup }
import ../state/nights
import ../state/saving
import ./words

pub view Backup() {
  <button on.click={save_backup()}>"Save a backup"</button>
  <uploads.FileButton
    accept=".json,application/json"
    multiple={false}
    on.files={for file in value { ask_to_restore(file) }}
  >
    "Restore a backup"
  </uploads.FileButton>
}

// It takes up room of its own, so that it covers nothing, and is scrolled to as it appears.
pub view UnsavedWarning() {
  if not saving.has_unsaved { return }

  <div
    class="alert danger unsaved"
    role="alert"
    on.mount={element.scroll_into_view(block: :nearest)}
  >
    <span>
      "Your changes couldn’t be saved on this device. Save a backup, or a reload will lose them."
    </span>
    <button on.click={save_backup()}>"Back up now"</button>
  </div>
}

fn save_backup() {
  saving.catch_up()
  name = "window-spider-backup-night-{nights.number}.json"
  Files.download(File([backup_of(saving.current)], name, type: "application/json"))
}

action ask_to_restore(file: File) {
  restart if running

  backup = read_backup(await Files.read_bytes(file) else []) else {
    refusal = "That file couldn’t be read as a backup of the Window Spider, so nothing has changed."
    return toasts.show(refusal, kind: :error, duration: 10s)
  }

  // Another tab may change the dawns while the question is open, and then it's asked afresh.
  loop {
    replaced = nights.kept
    is_sure = await dialog.confirm(
      "Restore this backup?",
      detail: words.tell_restoring(backup, count_dawns(replaced)),
      accept: "Restore",
      is_destructive: true,
    )

    if not is_sure or nights.restore(backup.diary, replaced) { return }
  }
}
