// The diary as a file.
import browser
import json
import widgets/toasts
import ../state/nights

pub view Backup() {
  task warn_of_failed_save {
    run while nights.has_failed

    advice =
      "Your changes couldn’t be saved on this device. Save a backup, or a reload will lose them."
    if await toasts.show_with_button(advice, "Back up now", kind: :error, duration: 0s) {
      save_backup()
    }
  }

  <button on.click={save_backup()}>"Save a backup"</button>
}

fn save_backup() {
  name = "window-spider-backup-night-{nights.number}.json"
  Files.download(File([json.encode(nights.current)], name, type: "application/json"))
}
