// The desk that the scenes start from, which is small enough to work out by hand.
import test_tabs { BrowserTab }
import server/scenarios { TestClient, anonymous, kill, start }
import ../share/piece { FreezingHours, PieceDetails, Title }
import ../share/service { MonthlyCost, ServiceDetails, ServiceName }
import ./inventory
import ./main { play }
import ./people { invited }
import ./pieces
import ./services

// Returns the developer who has listed it all.
pub fn small_desk() -> TestClient {
  (dev, _) = invited("dev", :developer)
  tiles = add_service(dev, "Tiles", 900)
  database = add_service(dev, "Database", 600)
  search = add_service(dev, "Search", 100)
  video = add_service(dev, "Video", 1_200)
  _ = add_service(dev, "Polls", 50)
  add_piece(dev, "Flood map", 4, [tiles])
  add_piece(dev, "Rent map", 2, [tiles, database])
  add_piece(dev, "School finder", 1, [database, search])
  add_piece(dev, "Election night", 10, [video])
  dev
}

pub fn add_service(dev: TestClient, name: ServiceName, monthly_cost: MonthlyCost) -> Text {
  dev.send(Server.services.add(ServiceDetails { name, monthly_cost }))
}

pub fn add_piece(dev: TestClient, title: Title, hours: FreezingHours, service_ids: List<Text>) {
  _ = dev.send(Server.pieces.add(PieceDetails { title, hours, service_ids }))
}

pub fn desk_seen_by(client: TestClient) -> Desk { client.send(Server.inventory.whole_desk()) }

pub fn find_service(client: TestClient, name: Str) -> Service {
  listed = desk_seen_by(client).services
  listed.first_where(it => it.details.name == name) else panic("there's no such service")
}

pub fn find_piece(client: TestClient, title: Str) -> Piece {
  listed = desk_seen_by(client).pieces
  listed.first_where(it => it.details.title == title) else panic("there's no such piece")
}

pub fn open_piece(client: TestClient, title: Str) -> BrowserTab {
  client.open_tab("/pieces/{find_piece(client, title).id}")
}

test "the desk survives a crash, and a viewer sees it but a visitor doesn't" with scenarios {
  play(() => {
    before = desk_seen_by(small_desk())
    kill()
    start([])
    expect desk_seen_by(invited("vi").0) == before
    expect before.services.map(it => Text(it.details.name))
      == ["Database", "Polls", "Search", "Tiles", "Video"]
    expect anonymous().send(Server.inventory.whole_desk()) fails e and e.kind is :signed_out
  })
}
