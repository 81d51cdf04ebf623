// Links to some services, each with where it stands and what it costs.
import ../../share/desk { Desk }
import ../../share/service { Service }
import ./badges { ServiceBadge, service_stage }
import ./wording { dollars }

// `note` draws whatever goes under a service's name.
pub view ServiceList(desk: Desk, services: List<Service>, note: view(Service)) {
  <ul class="list">
    for service in services {
      <li>
        <div class="titled">
          <a href="/services/{service.id}">{service.details.name}</a>
          note(service)
        </div>
        <ServiceBadge stage={service_stage(desk, service)}/>
        <span class="number">"{dollars(service.details.monthly_cost)} a month"</span>
      </li>
    }
  </ul>
}
