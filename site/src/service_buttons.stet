// What a developer can do to one service.
import calls
import icons { Icon }
import router
import widgets/dialog
import widgets/toasts
import ../../share/desk { Desk }
import ../../share/readiness { Readiness }
import ../../share/service { Service }
import ../../src/retiring
import ../../src/services
import ./replace_dialog { ReplaceDialog }
import ./service_forms { EditServiceDialog }
import ./wording

pub view ServiceButtons(desk: Desk, service: Service, readiness: Readiness) {
  live decision = calls.deciding_on(service)
  var is_editing = false
  var is_replacing = false

  action delete() {
    skip if running

    detail =
      "Delete it only if it was listed by mistake. Its cost won't count under “No longer paid”."
    if await dialog.confirm(
      "Delete {service.details.name}?",
      detail,
      accept: "Delete it",
      is_destructive: true,
    ) {
      await Server.services.delete(@decision.seen)
      router.push("/services")
    }
  }

  <div class="row">
    if desk.pieces_using(service.id).is_empty() and desk.directly_needing(service.id).is_empty() {
      <button class="ghost" on.click={delete()}>"Delete"</button>
    }
    <button on.click={@is_editing = true}>"Edit"</button>
    match readiness {
      :shut_down => <button on.click={await Server.retiring.restore(@decision.seen)}>
        "Mark as running again"
      </button>
      :ready => <ShutDownButton service={service} class="primary"/>
      // Whatever keeps it running is something to move.
      :in_use | :waiting(_) => <button on.click={@is_replacing = true}>"Replace"</button>
    }
  </div>
  if @is_editing {
    <EditServiceDialog service={service} services={desk.services} on.close={@is_editing = false}/>
  }
  if @is_replacing {
    <ReplaceDialog desk={desk} service={service} on.close={@is_replacing = false}/>
  }
}

pub view ShutDownButton(service: Service, ...button) {
  live decision = calls.deciding_on(service)

  action shut_down() {
    skip if running

    (name, yearly_cost) = (service.details.name, wording.yearly(service.details.monthly_cost))
    detail =
      "No live piece uses it. This only records the shutdown, so cancel it with its vendor too."
    if await dialog.confirm("Shut down {name}?", detail, accept: "Shut it down") {
      await Server.retiring.shut_down(@decision.seen)
      toasts.show("{name} is shut down, which takes {yearly_cost} off the bill.", kind: :success)
    }
  }

  <button aria-label="Shut down {service.details.name}" on.click={shut_down()} ...>
    <Icon name={icons.power}/>"Shut down"
  </button>
}
