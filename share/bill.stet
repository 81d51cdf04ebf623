// The desk's monthly bill, split by what it would take to stop paying each part.
import ./desk { Desk }
import ./ranking { prospect }
import ./units { Usd }

pub data Bill { unused: Usd = 0, freeable: Usd = 0, held: Usd = 0, already_saved: Usd = 0 }

pub fn Bill.total(self) -> Usd { @unused + @freeable + @held }

pub fn Bill.new(desk: Desk) -> Bill {
  // Every dollar is in exactly one part.
  claim result.unused + result.freeable + result.held + result.already_saved
    == desk.services.sum(service => service.details.monthly_cost)

  var bill = Bill {}
  for service in desk.services {
    cost = service.details.monthly_cost
    if not service.is_running() {
      bill.already_saved += cost
      continue
    }

    match prospect(desk, service).outlook {
      :unused => bill.unused += cost
      :freeable(_) => bill.freeable += cost
      :held => bill.held += cost
    }
  }

  bill
}
