import widgets/dialog
import widgets/shortcuts
import ../keys
import ../rules/height { in_meters }
import ../rules/voyage { rated_drop }

pub view Instructions(on.close) {
  <dialog.Dialog class="instructions" aria-label="General notes" on.close={on.close()}>
    <header>
      <h2>"General notes"</h2>
      <button on.click={on.close()}>"Close"</button>
    </header>
    <div class="columns notes">
      <ol>
        <li>"Every ship is to be brought into the harbor. None of them can jump."</li>
        <li>
          "A ship may open a sluice to any basin or ship in clear view, even while falling. "
          "Both glide to the dashed line, provided that no rock or bridge is in their way."
        </li>
        <li>
          "Pointing is permitted: at a basin or a valve wheel for a sluice, or at a ship for its helm."
        </li>
        <li>"A ship keeps its level until it sails. Ships and basins pass one another."</li>
        <li>"A drop of more than {in_meters(rated_drop)} will be recorded as a revision."</li>
        <li>"Any move may be undone. The estimate is how many sluices the engineer needed."</li>
      </ol>
      <shortcuts.Sheet commands={keys.commands}/>
    </div>
  </dialog.Dialog>
}
