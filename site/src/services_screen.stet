// The list of services.
import fields
import icons { Icon }
import extra/data_table { DataTable, column }
import ../../share/desk { Desk }
import ../../share/service { Service }
import ../../share/units { Usd }
import ../../src/account
import ../../src/inventory
import ./badges { ServiceBadge, ServiceStage, service_stage }
import ./import_button { ImportButton }
import ./layout { DeskLayout }
import ./service_forms { NewServiceDialog }
import ./wording { dollars }

data ServiceRow {
  id: Text,
  name: Text,
  purpose: Text,
  stage: ServiceStage,
  live_pieces: Int,
  frozen_pieces: Int,
  cost: Usd,
}

ServiceRow is fields.Fields

fn row_for(desk: Desk, service: Service) -> ServiceRow {
  (details, pieces) = (service.details, desk.pieces_using(service.id))
  ServiceRow {
    id: service.id,
    name: details.name,
    purpose: details.purpose,
    stage: service_stage(desk, service),
    live_pieces: pieces.count(it => it.is_live()),
    frozen_pieces: pieces.count(it => not it.is_live()),
    cost: details.monthly_cost,
  }
}

view ServicesScreen() at "/services" in DeskLayout {
  live me = await Server.account.me()
  live desk = await Server.inventory.whole_desk()
  live columns = [
    column("name", "Service", cell_class: "wrap", also_shows: ["purpose"]),
    column("stage", "Status", filter: true),
    column("live_pieces", "Live pieces"),
    column("frozen_pieces", "Frozen pieces"),
    column("cost", "Monthly cost"),
  ]
  live rows = @desk.services.map(service => row_for(@desk, service))
  live table = data_table.table(@rows, row => row.id, @columns, default_sort: "-cost")
  var is_adding = false

  <title>"Services"</title>
  <header>
    <hgroup>
      <h1>"Services"</h1><p>"What the desk pays for to keep old pieces interactive."</p>
    </hgroup>
    if @me.may_develop {
      <ImportButton listing={:services}/>
      <button class="primary" on.click={@is_adding = true}>
        <Icon name={icons.plus}/>"Add a service"
      </button>
    }
  </header>
  <DataTable table={@table} label="Services" empty="No services have been listed yet.">
    view cell(row, field) {
      match field {
        "name" => <div class="titled">
          <a href="/services/{row.id}">{row.name}</a><small>{row.purpose}</small>
        </div>
        "stage" => <ServiceBadge stage={row.stage}/>
        "cost" => "{dollars(row.cost)}"
        else => "{@table.cell_text(row, field)}"
      }
    }
  </DataTable>
  if @is_adding {
    <NewServiceDialog services={@desk.services} on.close={@is_adding = false}/>
  }
}
