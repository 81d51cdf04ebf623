// The dialog in which a developer moves everything on one service to another.
import calls { Seen }
import text_search
import widgets/combobox { SearchableSelect }
import widgets/dialog { Dialog }
import widgets/toasts
import ../../share/desk { Desk }
import ../../share/service { Service }
import ../../src/inventory
import ../../src/replacing { Moving }
import ./parts { FormButtons }
import ./service_picker { option_for }
import ./wording

pub view ReplaceDialog(desk: Desk, service: Service, on.close) {
  // This doesn't follow other people's changes, so what's confirmed is what was read, and the
  // server can say what has happened since.
  var shown = desk
  var search = ""
  live pieces = @shown.live_pieces_listing(service.id)
  live services = @shown.running_services_needing(service.id)
  live offered = @shown.services.filter(
    it => it.is_running() and it.id != service.id and text_search.contains(it.details.name, @search)
  )

  fn replace_with(new_id: Text) {
    moving = Moving {
      piece_ids: Set.of(@pieces.map(it => it.id)),
      service_ids: Set.of(@services.map(it => it.id)),
    }

    // allow(unchecked-edit): No refresh changes `shown`.
    await Server.replacing.replace(service.id, Seen.of(moving), new_id) catch error {
      if error.code == "changed_elsewhere" { @shown = await Server.inventory.whole_desk() }
      fail error
    }

    toasts.show("Moved {how_many(moving)} off {service.details.name}.", kind: :success)
    await on.close()
  }

  <Dialog aria-label="Replace this service" on.close={on.close()}>
    // allow(unchecked-edit): Its one field starts blank.
    <form class="replacing" key={service.id} on.submit={await replace_with(form)}>
      <h2>"Replace {service.details.name}"</h2>
      <p class="muted">
        "It will be left running and unused. Frozen pieces and shut-down services will keep it."
      </p>
      <div class="picker">
        <label for="new-service">"Replace it with"</label>
        <SearchableSelect
          id="new-service"
          name="new_id"
          options={@offered.map(option_for)}
          placeholder="Another running service"
          no_options="No other running service has that name."
          not_an_option="Choose another running service."
          on.search={@search = value}
          required
        />
      </div>
      <MovingList
        count={wording.piece_count(@pieces.size)}
        names={@pieces.map(it => Text(it.details.title))}
      />
      <MovingList
        count={wording.service_count(@services.size)}
        names={@services.map(it => Text(it.details.name))}
      />
      <FormButtons submit="Replace it" on.cancel={on.close()}/>
    </form>
  </Dialog>
}

view MovingList(count: Str, names: List<Text>) {
  if not names.is_empty() {
    <div class="moving">
      <h3>"{count} will move"</h3>
      <ul class="list" tabindex="0" aria-label="{count} that will move">
        for name in names { <li>{name}</li> }
      </ul>
    </div>
  }
}

fn how_many(moving: Moving) -> Text {
  (pieces, services) = (moving.piece_ids.size, moving.service_ids.size)
  if services == 0 { return wording.piece_count(pieces) }
  if pieces == 0 { return wording.service_count(services) }
  "{wording.piece_count(pieces)} and {wording.service_count(services)}"
}
