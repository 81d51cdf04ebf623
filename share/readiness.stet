// Whether a service can be shut down now, or has to wait.
import ./desk { Desk }
import ./ranking { Prospect }
import ./service { Service }

pub type Readiness =
  | in_use                  // A live piece uses it.
  | waiting(List<Service>)  // It's unused, but these have to be shut down first.
  | ready
  | shut_down

// This takes the service's Prospect, which has already looked through the pieces.
pub fn Readiness.new(desk: Desk, ranked: Prospect) -> Readiness {
  spec is_running = ranked.service.shut_down is none
  spec needers = desk.services.filter(
    it => it.shut_down is none and it.details.needed_ids.has(ranked.service.id)
  )

  claim match result {
    :in_use => is_running and ranked.outlook is not :unused
    :waiting(awaited) =>
      is_running and ranked.outlook is :unused and awaited == needers and not needers.is_empty()
    :ready => is_running and ranked.outlook is :unused and needers.is_empty()
    :shut_down => not is_running
  }

  if not ranked.service.is_running() { return :shut_down }
  if ranked.outlook is not :unused { return :in_use }
  awaited = desk.running_services_needing(ranked.service.id)
  if awaited.is_empty() { :ready } else { :waiting(awaited) }
}
