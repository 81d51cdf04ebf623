// What the ticked pieces would save, and what stops them from saving more.
import calls { Seen }
import icons { Icon }
import widgets/dialog
import widgets/toasts
import ../../share/desk { Desk }
import ../../share/piece { Piece, total_hours }
import ../../share/ranking { saving_per_hour }
import ../../share/savings { NearMiss, Preview }
import ../../share/service { Service }
import ../../src/account { Me }
import ../../src/retiring
import ./save_plan_button { SavePlanButton }
import ./ticks
import ./wording { dollars, piece_count, titles }

pub view PreviewPanel(desk: Desk, preview: Preview, me: Me) {
  live misses = savings.near_misses(desk, ticks.ids)
  live protected = desk.pieces.filter(it => it.is_protected() and ticks.ids.has(it.id))

  <aside class="card stack preview" id="preview" aria-label="Preview">
    <div class="row">
      <h2>"If you freeze these"</h2>
      if not preview.pieces.is_empty() or not @protected.is_empty() {
        <button class="link end" on.click={ticks.clear()}>"Clear"</button>
      }
    </div>
    <Saving preview={preview}/>
    if ticks.are_a_guess and not preview.pieces.is_empty() {
      <p class="alert" role="status">
        "Too many services fit those hours to try every set, so a better set may exist."
      </p>
    }
    if not @protected.is_empty() {
      <p class="alert warning" role="status">"Protected, so left out: {titles(@protected)}."</p>
    }
    if not preview.freed.is_empty() { <FreedServices services={preview.freed}/> }
    if not @misses.is_empty() { <NearMisses misses={@misses}/> }
    if not preview.pieces.is_empty() { <TickedPieces pieces={preview.pieces}/> }
    <div class="row">
      if me.may_develop { <FreezeButton pieces={preview.pieces}/> }
      if me.may_plan { <SavePlanButton pieces={preview.pieces}/> }
    </div>
  </aside>
}

// On a narrow screen the panel is below the table, so this keeps the result of a tick in view.
pub view RunningTotal(preview: Preview) {
  <a class="running-total" href="#preview">
    <strong>"{dollars(preview.monthly_saving)} a month for {wording.hours(preview.hours)}"</strong>
    <span>"Details"</span>
  </a>
}

view Saving(preview: Preview) {
  <div class="saving" role="status">
    <p>
      <strong class.success={preview.monthly_saving > 0}>{dollars(preview.monthly_saving)}</strong>
      " a month"
    </p>
    if preview.pieces.is_empty() {
      <p>"Tick some services or pieces to see what freezing them would save."</p>
    } else {
      per_hour = saving_per_hour(preview.monthly_saving, preview.hours)
      <p>"{wording.yearly(preview.monthly_saving)}, for {wording.hours(preview.hours)} of work."</p>
      <p>"Each hour saves {dollars(per_hour)} a month."</p>
    }
  </div>
}

view FreedServices(services: List<Service>) {
  <div>
    <h3>"You could shut down"</h3>
    <ul class="list freed">
      for service in services {
        <li>
          <div>{service.details.name}</div>
          <strong class="number">{dollars(service.details.monthly_cost)}</strong>
        </li>
      }
    </ul>
  </div>
}

view NearMisses(misses: List<NearMiss>) {
  <div>
    <h3>"You'd still pay for"</h3>
    <ul class="list missed">
      for miss in misses key miss.service.id { <MissRow miss={miss}/> }
    </ul>
  </div>
}

view MissRow(miss: NearMiss) {
  live details = miss.service.details

  <li>
    <div>
      "{@details.name}, {dollars(@details.monthly_cost)}"
      <small>
        if miss.is_held() {
          "Held by {titles(miss.staying.filter(it => it.is_protected()))}"
        } else {
          "Still used by {titles(miss.staying)}"
        }
      </small>
    </div>
    if not miss.is_held() {
      <button
        class="small"
        aria-label="Tick the rest on {@details.name}"
        data-tip="Tick the rest"
        on.click={ticks.set(miss.staying, true)}
      >
        "+{wording.hours(total_hours(miss.staying))}"
      </button>
    }
  </li>
}

view TickedPieces(pieces: List<Piece>) {
  <details>
    <summary>"{piece_count(pieces.size)} ticked"</summary>
    <ul class="list ticked">
      for piece in pieces {
        <li>
          <div>{piece.details.title}</div>
          <span class="muted number">{wording.hours(piece.details.hours)}</span>
          <button
            class="ghost icon small"
            aria-label="Untick {piece.details.title}"
            on.click={ticks.set([piece], false)}
          >
            <Icon name={icons.x}/>
          </button>
        </li>
      }
    </ul>
  </details>
}

view FreezeButton(pieces: List<Piece>) {
  action freeze(asked: List<Piece>) {
    skip if running

    count = piece_count(asked.size)
    detail = "Do this once the still version of each is published: {titles(asked)}."
    if await dialog.confirm("Mark {count} frozen?", detail, accept: "Yes, mark frozen") {
      // allow(unchecked-edit): Each tick changes the set, so this sends the one that was confirmed.
      await Server.retiring.freeze(Seen.of(asked))
      ticks.set(asked, false)
      toasts.show("Marked {count} frozen.", kind: :success)
    }
  }

  <button class="primary" disabled={pieces.is_empty()} on.click={freeze(pieces)}>
    <Icon name={icons.snowflake}/>"Mark frozen"
  </button>
}
