// The stamp on a finished sheet. It isn't a dialog, since the last move can still be undone.
import ../current
import ../game
import ../office
import ../rules/height { sheet_columns }
import ../rules/issued { max_moves }
import ../saving/records

// After the last sheet comes the first one that was skipped.
live next = if game.sheet_index is some(index) and index + 1 < game.series.size {
  some(index + 1)
} else {
  game.series.find_where(sheet => records.best_for(sheet) is none)
}

pub view Stamp() {
  // The stamp keeps clear of the harbor.
  <section class="stamp" class.on-right={current.voyage.terrain.harbor.first < sheet_columns / 2}>
    match current.voyage.stamp_kind() {
      :approved if current.sheet is :trial(_, _) => <Check/>
      :approved => <Approval/>
      :assisted => <Assistance/>
      :demonstrated => {
        <h2>"Demonstrated"</h2>
        <p>"The engineer cannot approve the engineer’s own work."</p>
        <YourTurn is_primary={true}/>
      }
    }
  </section>
}

view Check() {
  moves = current.session.logbook.moves().size

  if moves > max_moves {
    <h2>"Not checked"</h2>
    <p>"That took {moves.with_commas()} moves. A method has {max_moves.with_commas()} at most."</p>
  } else {
    <h2>"Checked"</h2>
    <p>
      "{current.voyage.sluices.with_noun("sluice", "sluices")} in {moves.with_noun("move", "moves")}. "
      "The engineer adopts your method."
    </p>
  }
  <div class="group">
    <button class="primary" autofocus on.click={office.enter()}>"To the office"</button>
    if moves <= max_moves and office.issuable is not none {
      <button on.click={office.issue()}>"Issue"</button>
    }
  </div>
}

view Approval() {
  <h2>"Approved"</h2>
  if current.sheet.estimate() is some(estimate) {
    <p>{verdict(current.voyage.sluices, estimate)}</p>
  }
  if @next is some(index) {
    <Proceed index={index}/>
  } else if current.sheet is :issued(_) {
    <p>"That completes your sheets. The drawing office is open."</p>
  } else {
    <p>"That completes the set. The Board now asks for the gravel to be brought back down."</p>
  }
}

view Assistance() {
  count = current.voyage.sluices.with_noun("sluice", "sluices")

  <h2>"Assisted"</h2>
  <p>"{count}, {current.voyage.engineer_sluices} by the engineer."</p>
  if @next is some(index) and index != game.sheet_index {
    <YourTurn is_primary={false}/>
    <Proceed index={index}/>
  } else {
    <YourTurn is_primary={true}/>
  }
}

view YourTurn(is_primary: Bool) {
  <button class.primary={is_primary} autofocus={is_primary} on.click={game.give(:restart)}>
    "Your turn"
  </button>
}

view Proceed(index: Size) {
  <button
    class="primary"
    aria-label="Proceed"
    autofocus
    on.click={game.turn_to(game.series[index])}
  >
    "Proceed to sheet {index + 1}" <kbd>"Enter"</kbd>
  </button>
}

fn verdict(sluices: Int, estimate: Int) -> Text {
  count = sluices.with_noun("sluice", "sluices")
  if sluices == estimate { return "{count}, as estimated. Nobody jumped." }
  if sluices < estimate {
    return "{count}, {estimate - sluices} under the estimate. The engineer is checking."
  }

  "{count}, {sluices - estimate} over the estimate, as is customary."
}

expect verdict(9, 11) == "9 sluices, 2 under the estimate. The engineer is checking."
