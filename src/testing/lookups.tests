// Reads what the server has saved, without going through a screen.
import server/scenarios { TestClient }
import ../../share/desk { Desk }
import ../../share/piece { Piece }
import ../../share/service { Service }
import ../inventory

pub fn desk_seen_by(client: TestClient) -> Desk { client.send(Server.inventory.whole_desk()) }

pub fn find_service(client: TestClient, name: Str) -> Service {
  listed = desk_seen_by(client).services
  listed.first_where(it => it.details.name == name) else panic("there's no such service")
}

pub fn find_piece(client: TestClient, title: Str) -> Piece {
  listed = desk_seen_by(client).pieces
  listed.first_where(it => it.details.title == title) else panic("there's no such piece")
}

pub fn needs_of(client: TestClient, name: Str) -> List<Text> {
  ids = find_service(client, name).details.needed_ids
  desk_seen_by(client).services.filter(it => ids.has(it.id)).map(it => Text(it.details.name))
}
