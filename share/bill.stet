// The desk's monthly bill, split by what it would take to stop paying each part.
import ./desk { Desk }
import ./ranking { prospect }
import ./service { Service }
import ./units { Usd }

pub data Bill { unused: Usd = 0, freeable: Usd = 0, held: Usd = 0, no_longer_paid: Usd = 0 }

pub fn Bill.total(self) -> Usd { @unused + @freeable + @held }

pub fn Bill.new(desk: Desk) -> Bill {
  // Every dollar is in exactly one part.
  claim result.unused + result.freeable + result.held + result.no_longer_paid
    == desk.services.sum(service => service.details.monthly_cost)
  claim is_bill_for(result, desk, desk.services)

  // The monthly bill is what the desk is still paying.
  claim result.total()
    == desk.services.filter(it => it.shut_down is none).sum(it => it.details.monthly_cost)

  var bill = Bill {}
  for at, service in desk.services {
    invariant is_bill_for(bill, desk, desk.services[..at])

    cost = service.details.monthly_cost
    if not service.is_running() {
      bill.no_longer_paid += cost
      continue
    }

    match prospect(desk, service).outlook {
      :unused => bill.unused += cost
      :freeable(_) => bill.freeable += cost
      :held => bill.held += cost
    }
  }

  bill
}

type Part = unused | freeable | held | no_longer_paid

spec fn is_bill_for(bill: Bill, desk: Desk, services: [Service]) -> Bool {
  bill.unused == cost_in(:unused, desk, services)
    and bill.freeable == cost_in(:freeable, desk, services)
    and bill.held == cost_in(:held, desk, services)
    and bill.no_longer_paid == cost_in(:no_longer_paid, desk, services)
}

spec fn cost_in(part: Part, desk: Desk, services: [Service]) -> Usd {
  services.filter(it => part_of(desk, it) == part).sum(it => it.details.monthly_cost)
}

spec fn part_of(desk: Desk, service: Service) -> Part {
  if service.shut_down is not none { return :no_longer_paid }
  is_held = any piece in desk.pieces {
    piece.status is :protected(_, _) and desk.uses(piece, service.id)
  }

  is_used = any piece in desk.pieces {
    piece.status is not :frozen(_) and desk.uses(piece, service.id)
  }

  if is_held { :held } else if is_used { :freeable } else { :unused }
}
