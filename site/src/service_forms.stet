// The dialogs in which a developer describes a service.
import editing { Draft }
import widgets/dialog { Dialog }
import ../../share/service { Service, ServiceDetails }
import ../../src/services
import ./parts { Field, FormButtons }
import ./service_picker { ServicePicker }

pub view NewServiceDialog(services: List<Service>, on.close) {
  var draft = Draft<ServiceDetails>.blank()

  <Dialog aria-label="New service" on.close={on.close()}>
    <form
      edits={edit @draft}
      key={1}
      on.submit={
        _ = await Server.services.add(form)
        on.close()
      }
    >
      <h2>"New service"</h2>
      <ServiceFields details={edit @draft} others={services} is_running={true}/>
      <FormButtons submit="Add" on.cancel={on.close()}/>
    </form>
  </Dialog>
}

pub view EditServiceDialog(service: Service, services: List<Service>, on.close) {
  var draft = Draft.of(service.details)

  <Dialog aria-label="Edit this service" on.close={on.close()}>
    <form
      edits={edit @draft}
      key={service.id}
      on.submit={
        await Server.services.update(service.id, form)
        on.close()
      }
    >
      <h2>"Edit this service"</h2>
      <ServiceFields
        details={edit @draft}
        others={services.filter(it => it.id != service.id)}
        is_running={service.is_running()}
      />
      <FormButtons submit="Save" on.cancel={on.close()}/>
    </form>
  </Dialog>
}

view ServiceFields(edit details: Draft<ServiceDetails>, others: List<Service>, is_running: Bool) {
  <Field label="Name" value={edit @details.name} required autofocus autocomplete="off"/>
  <Field label="Dollars a month" value={edit @details.monthly_cost} inputmode="decimal" required/>
  <ServicePicker
    label="Services it needs (optional)"
    ids={edit @details.needed_ids}
    services={others}
    running_only={is_running}
  />
  <div>
    <label>"What it does (optional)" <textarea value={edit @details.purpose}></textarea></label>
  </div>
}
