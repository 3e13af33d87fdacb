// The margin of the sheet.
import ../current
import ../game
import ../office
import ../rules/height { in_meters }
import ../rules/names { Vessel }
import ../rules/voyage { rated_drop }
import ./copy_link { CopyLink }
import ./revisions { Revisions }

pub view Margin() {
  <aside>
    <Convoy/>
    <section class="notes">
      <h2>"Engineer’s notes"</h2>
      <ol>
        for index, note in current.sheet.notes() key index { <li>{note}</li> }
      </ol>
      if current.sheet is :trial(_, _) {
        <button on.click={office.enter()}>"Back to the office"</button>
      } else {
        <Demonstrate/>
      }
      if current.sheet is :issued(sheet) { <CopyLink key={sheet.design} sheet={sheet}/> }
    </section>
    <Revisions/>
    <TitleBlock/>
  </aside>
}

view Demonstrate() {
  <button
    on.click={if game.is_demonstrating { game.end_demonstration() } else { game.demonstrate() }}
  >
    if game.is_demonstrating { "Take over from here" } else { "Ask the engineer to demonstrate" }
  </button>
}

view Convoy() {
  <section class="convoy">
    <h2>
      "Convoy" if current.voyage.ship_count() > 1 { <small>"Change ship" <kbd>"C"</kbd></small> }
    </h2>
    for index in 0..current.voyage.ship_count() {
      vessel = Vessel.all[index]
      ship = current.voyage.bodies.get(index) else continue
      <button
        aria-label={vessel.title}
        aria-pressed={index == current.voyage.helm}
        disabled={current.voyage.footing != :steady and index != current.voyage.helm}
        on.click={game.give(:take_helm(index))}
      >
        <b>"{index + 1} {vessel.title}"</b>
        <i>
          if current.voyage.is_berthed(index) { "✓ berthed" } else { {vessel.cargo} }
        </i>
        <span class="height">{in_meters(ship.height)}</span>
      </button>
    }
  </section>
}

view TitleBlock() {
  <dl class="title-block">
    <div class="client"><dt>"Client"</dt><dd>"Board of Upland Navigation"</dd></div>
    <div><dt>"Sluices"</dt><dd>{current.voyage.sluices}</dd></div>
    if current.sheet.estimate() is some(estimate) {
      <div><dt>"Estimate"</dt><dd>{estimate}</dd></div>
    }
    <div><dt>"Rated drop"</dt><dd>{in_meters(rated_drop)}</dd></div>
  </dl>
}
