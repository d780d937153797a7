// Every dawn's web, in a gallery and one at a time.
import extra/zoomable { Zoomable }
import widgets/dialog
import ../rules/diary { Keepsake }
import ../rules/kept_web { silk_on_mends }
import ../state/nights
import ../state/saving
import ./backup { Backup, UnsavedWarning }
import ./portrait { Portrait, save_picture }
import ./removal { RemoveButton }
import ./words { tally, tell_mends }

// Each picture is spun afresh, so a long collection is shown a batch at a time.
const batch = 10

pub view Collection() {
  var shown = batch
  var opened: Int? = none
  live first = max(nights.dawns.size - @shown, 0)
  live gallery = nights.dawns[@first..].map(number => nights.keepsake(number))

  <section id="collection" class="stack" tabindex="-1">
    <header class="row">
      <h2>"The collection"</h2>
      <span class="muted count">{nights.dawns.size.with_noun("dawn")}</span>

      // The warning may be far up the page when a backup is restored.
      if saving.has_unsaved { <span class="badge danger">"Changes not saved"</span> }
      if @first > 0 {
        <button on.click={@shown += batch}>"Show earlier webs"</button>
      }
      <div class="row end">
        <Backup/>
        <button class="ghost" on.click={await ask_to_start_over()}>"Start over"</button>
      </div>
    </header>
    if nights.dawns.is_empty() {
      <p class="empty">
        "Each dawn’s web is kept here. Feed her the same way for a few nights, and watch them change."
      </p>
    }
    <ol class="gallery">
      for keepsake in @gallery {
        <Thumbnail keepsake={keepsake} on.open={@opened = keepsake.number}/>
      }
    </ol>
    if @opened is some(number) {
      <Viewer number={number} on.turn={@opened = value} on.close={@opened = none}/>
    }
  </section>
}

view Thumbnail(keepsake: Keepsake, on.open) {
  summary = keepsake.entry.night().map(night => tally(night.strikes))

  <li>
    <button
      class="plain"
      aria-label="Open night {keepsake.number}"
      aria-description={if summary is none { "Couldn’t be read" } else { none }}
      on.click={on.open()}
    >
      <Portrait keepsake={keepsake} width={468} is_small={true}/>
    </button>
    <div>"Night {keepsake.number}"</div>
    if summary is some(told) { <small class="muted">{told}</small> }
  </li>
}

fn ask_to_start_over() {
  is_sure = await dialog.confirm(
    "Start over with a new spider?",
    detail: "Her memory and the whole collection will be lost.",
    accept: "Clear the window",
    is_destructive: true,
  )

  if is_sure { nights.start_over() }
}

// It shows the night with that number. If that's been removed, it turns to the next dawn that's
// left, or else to the one before.
view Viewer(number: Int, on.turn: Int, on.close) {
  live place = place_in_collection(number)
  live shown_number = @place.map(index => nights.dawns[index])
  live shown = @shown_number.map(dawn => nights.keepsake(dawn))

  task follow {
    restart on @shown_number

    if @shown_number is some(dawn) { on.turn(dawn) } else { on.close() }
  }

  fn turn_to(index: Size) { on.turn(nights.dawns.get(index) else return) }

  index = @place else return
  keepsake = @shown else return
  night = keepsake.entry.night()
  count = nights.dawns.size

  <dialog.Dialog class="viewer" aria-label="Night {keepsake.number}" on.close={on.close()}>
    <div class="row">
      <h2>"Night {keepsake.number}"</h2>
      if night is not none {
        <button on.click={await save_picture(keepsake)}>"Save picture"</button>
      }
      <button on.click={on.close()}>"Close"</button>
    </div>
    <UnsavedWarning/>
    <Zoomable label="The web" most={3.0} index={index} count={count} on.swipe={turn_to(value)}>
      <Portrait keepsake={keepsake} width={1950}/>
    </Zoomable>
    if count > 1 {
      <input
        type="range"
        aria-label="Leaf through the nights"
        aria-valuetext="Night {keepsake.number}"
        min="0"
        max={count - 1}
        value={index}
        on.input={turn_to(value)}
      />
    }
    <p class="muted">
      {night.map(it => tally(it.strikes)) else "She remembers nothing of this night."}
    </p>
    <p class="mends">
      if silk_on_mends(keepsake) is some(silk) { {tell_mends(silk)} }
    </p>
    <RemoveButton dawn={keepsake}/>
  </dialog.Dialog>
}

fn place_in_collection(number: Int) -> Size? {
  // Another tab may start over while the viewer is open.
  if number > nights.kept.size { return none }
  nights.dawns.find_where(it => it >= number) else Size.of(nights.dawns.size - 1)
}
