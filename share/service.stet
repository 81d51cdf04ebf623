// A paid service, as the page knows it. A form shows the message that follows each `where`.
import ./mark { Mark }
import ./units { Usd }

pub type ServiceName = Text
  where not it.is_blank() and it.char_count() <= 80, "Enter a name of up to 80 characters."

pub type MonthlyCost = Usd where 0 <= it <= 10_000_000, "Enter a cost from $0 to $10,000,000."

pub type Purpose = Text where it.char_count() <= 500, "Keep this to 500 characters."

// What a developer types in about a service.
pub data ServiceDetails {
  name: ServiceName,
  monthly_cost: MonthlyCost,
  purpose: Purpose = "",
  needed_ids: List<Text> = [],  // The services that it directly needs.
}

pub data Service { key id: Text, details: ServiceDetails, shut_down: Mark? = none }

pub fn Service.is_running(self) -> Bool { @shut_down is none }

pub fn Service.needs(self, id: Str) -> Bool { @details.needed_ids.has(id) }

pub fn total_cost(services: [Service]) -> Usd {
  services.sum(service => service.details.monthly_cost)
}
