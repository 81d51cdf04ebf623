// Reads what the server has saved, without going through a screen.
import server/scenarios { TestClient }
import ../../share/desk { Desk }
import ../../share/piece { Piece }
import ../../share/service { Service }
import ../history { Entry }
import ../inventory

pub fn desk_seen_by(client: TestClient) -> Desk { client.send(Server.inventory.whole_desk()) }

pub fn find_service(client: TestClient, name: Str) -> Service {
  listed = desk_seen_by(client).services
  listed.first_where(it => it.details.name == name) else panic("there's no such service")
}

pub fn find_piece(client: TestClient, title: Str) -> Piece {
  listed = desk_seen_by(client).pieces
  listed.first_where(it => it.details.title == title) else panic("there's no such piece")
}

// These two give names, in the order that they're saved in.
pub fn services_of(client: TestClient, title: Str) -> List<Text> {
  names_of(client, find_piece(client, title).details.service_ids)
}

pub fn needs_of(client: TestClient, name: Str) -> List<Text> {
  names_of(client, find_service(client, name).details.needed_ids)
}

fn names_of(client: TestClient, ids: [Text]) -> List<Text> {
  listed = desk_seen_by(client).services
  ids.map(id => Text(listed.first_where(it => it.id == id)?.details.name else panic("it's gone")))
}

// The first page of the history.
pub fn newest_entries(client: TestClient) -> List<Entry> {
  client.send(Server.history.page(none, none)).entries
}
