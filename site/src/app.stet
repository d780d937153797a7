// The Window Spider: feed an orb weaver, and watch your habits turn into her architecture.
import widgets/dialog
import widgets/toasts
import ./paint/brush { Brush }
import ./state/nights
import ./state/saving
import ./state/stored
import ./views/backup { UnsavedWarning }
import ./views/collection { Collection }
import ./views/lessons { Lessons }
import ./views/panel { Panel }
import ./views/portrait
import ./views/scene
import ./views/stage { Stage }
import ./views/words

// Starting over and restoring both replace the collection, so they only happen after a yes.
claim before nights.start_over() { dialog.confirm returned true }
claim before nights.restore(_, _) { dialog.confirm returned true }

// A dawn is only removed after a yes to a question that named it.
claim before saving.remove(dawn) {
  dialog.confirm(title: "Remove night {dawn.number}?") returned true
}

// Nothing is saved without checking that this tab was showing the latest diary.
claim never uses Storage.set except [stored.save, stored.erase_replaced_save]
claim never uses stored.save except [saving.change, saving.remove]
claim never uses stored.take_up except [saving.catch_up]

// The diary is only changed by these steps, so no view can go round the questions above.
claim never uses saving.change except [
  nights.set_twigs, nights.begin_night, nights.record, nights.end_night, nights.begin_evening,
  nights.start_over, nights.restore,
]

// The browser may wipe a canvas, so none that's shown is painted just once.
claim never uses Brush.on except [brush.keep_painted, scene.animate, portrait.save_picture]

view Page() {
  <main class="room dark">
    <header>
      <h1>"The Window Spider"</h1>
      <p class="muted">"She rebuilds every night, and remembers where you fed her."</p>
    </header>
    <Stage/>
    <div class="beside">
      <UnsavedWarning/>
      if saving.is_unreadable {
        <p class="alert warning" role="alert">
          "Your saved nights couldn’t be read, so a new spider has moved in."
        </p>
      }
      if saving.opened is some(reading) and words.tell_damage(reading) is some(damage) {
        <p class="alert warning" role="alert">{damage}</p>
      }
      <Panel/>
      <Lessons/>
    </div>
    <Collection/>
    <dialog.ConfirmDialog/>
    <toasts.ToastList/>
  </main>
}
