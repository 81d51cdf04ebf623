// What people do to the desk in a scene, without going through a screen.
import calls { Edit, ExportCall, Seen }
import server/scenarios { TestClient }
import ../../share/desk { Desk }
import ../../share/piece { FreezingHours, PieceDetails, Title }
import ../../share/service { MonthlyCost, ServiceDetails, ServiceName }
import ../importing
import ../pieces
import ../protections
import ../replacing { Moving }
import ../retiring
import ../services
import ./accounts { invited }
import ./lookups { find_piece, find_service }

pub fn add_service(dev: TestClient, name: ServiceName, monthly_cost: MonthlyCost) -> Text {
  dev.send(Server.services.add(ServiceDetails { name, monthly_cost }))
}

pub fn add_piece(dev: TestClient, title: Title, hours: FreezingHours, service_ids: List<Text>) {
  _ = dev.send(Server.pieces.add(PieceDetails { title, hours, service_ids }))
}

pub fn set_needs(dev: TestClient, name: Str, needed: [Str]) {
  _ = dev.send(needing(dev, name, needed))
}

// Returns the editor who has protected the piece.
pub fn editor_protecting(title: Str) -> TestClient {
  (editor, _) = invited("edith", :editor)
  editor.send(Server.protections.protect(find_piece(editor, title).id, "Readers rely on it."))
  editor
}

// These import a sheet as a developer does who goes ahead without any columns that are named.
pub fn services_anyway(dev: TestClient, pasted: Str) -> Int {
  named = dev.send(Server.importing.unread_columns(:services, pasted))
  dev.send(Server.importing.add_services(pasted, left_out: Set.of(named)))
}

pub fn pieces_anyway(dev: TestClient, pasted: Str) -> Int {
  named = dev.send(Server.importing.unread_columns(:pieces, pasted))
  dev.send(Server.importing.add_pieces(pasted, left_out: Set.of(named)))
}

// ## Calls to send
// Each is made from the desk as it is now, so one that's sent later is as from an old screen.

pub fn freezing(dev: TestClient, titles: [Str]) -> ExportCall<()> {
  Server.retiring.freeze(Seen.of(titles.map(title => find_piece(dev, title))))
}

pub fn shutting_down(dev: TestClient, name: Str) -> ExportCall<()> {
  Server.retiring.shut_down(Seen.of(find_service(dev, name)))
}

pub fn restoring(dev: TestClient, name: Str) -> ExportCall<()> {
  Server.retiring.restore(Seen.of(find_service(dev, name)))
}

pub fn deleting(dev: TestClient, name: Str) -> ExportCall<()> {
  Server.services.delete(Seen.of(find_service(dev, name)))
}

pub fn needing(dev: TestClient, name: Str, needed: [Str]) -> ExportCall<ServiceDetails> {
  seen = find_service(dev, name)
  needed_ids = needed.map(it => find_service(dev, it).id)
  Server.services.update(seen.id, Edit.of(seen.details, ServiceDetails {
    ..seen.details,
    needed_ids,
  }))
}

pub fn moving_on(desk: Desk, id: Str) -> Moving {
  Moving {
    piece_ids: Set.of(desk.pieces.filter(it => it.is_live() and it.lists(id)).map(it => it.id)),
    service_ids: Set.of(
      desk.services.filter(it => it.is_running() and it.needs(id)).map(it => it.id)
    ),
  }
}
