// The list of services.
import fields
import icons { Icon }
import extra/data_table { DataTable, column }
import ../../share/service { Service }
import ../../share/units { Usd }
import ../../src/account
import ../../src/inventory
import ./layout { DeskLayout }
import ./service_forms { NewServiceDialog }
import ./wording { dollars }

data ServiceRow { id: Text, name: Text, purpose: Text, cost: Usd }

ServiceRow is fields.Fields

fn row_for(service: Service) -> ServiceRow {
  details = service.details
  ServiceRow {
    id: service.id,
    name: details.name,
    purpose: details.purpose,
    cost: details.monthly_cost,
  }
}

view ServicesScreen() at "/" in DeskLayout {
  live me = await Server.account.me()
  live desk = await Server.inventory.whole_desk()
  live columns = [
    column("name", "Service", cell_class: "wrap", also_shows: ["purpose"]),
    column("cost", "Monthly cost"),
  ]
  live table =
    data_table.table(@desk.services.map(row_for), row => row.id, @columns, default_sort: "-cost")
  var is_adding = false

  <title>"Services"</title>
  <header>
    <hgroup>
      <h1>"Services"</h1><p>"What the desk pays for to keep old pieces interactive."</p>
    </hgroup>
    if @me.may_develop {
      <button class="primary" on.click={@is_adding = true}>
        <Icon name={icons.plus}/>"Add a service"
      </button>
    }
  </header>
  <DataTable table={@table} label="Services" empty="No services have been listed yet.">
    view cell(row, field) {
      match field {
        "name" => <div class="titled">{row.name}<small>{row.purpose}</small></div>
        else => "{dollars(row.cost)}"
      }
    }
  </DataTable>
  if @is_adding { <NewServiceDialog on.close={@is_adding = false}/> }
}
