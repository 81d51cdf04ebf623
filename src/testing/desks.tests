// The desks that scenes start from. Each function returns the developer who has listed it all.
import server/scenarios { TestClient }
import ../importing
import ./accounts { invited }
import ./actions { add_piece, add_service, set_needs }

// This one is small enough to work out by hand.
pub fn small_desk() -> TestClient {
  (dev, _) = invited("dev", :developer)
  tiles = add_service(dev, "Tiles", 900)
  database = add_service(dev, "Database", 600)
  search = add_service(dev, "Search", 100)
  video = add_service(dev, "Video", 1_200)
  _ = add_service(dev, "Polls", 50)
  add_piece(dev, "Flood map", 4, [tiles])
  add_piece(dev, "Rent map", 2, [tiles, database])
  add_piece(dev, "School finder", 1, [database, search])
  add_piece(dev, "Election night", 10, [video])
  dev
}

const sample_services: Str = embed "../../sample/services.csv"
const sample_pieces: Str = embed "../../sample/pieces.csv"

pub fn sample_desk() -> TestClient {
  (dev, _) = invited("devika", :developer)
  expect dev.send(Server.importing.add_services(sample_services)) == 10
  expect dev.send(Server.importing.add_pieces(sample_pieces)) == 20
  dev
}

// The sample desk, whose app servers run on a database that no piece lists.
pub fn layered_desk() -> TestClient {
  dev = sample_desk()
  pasted = "Name,Cost,Needs\nApps database,1410,Backup storage\nBackup storage,60,"
  _ = dev.send(Server.importing.add_services(pasted))
  for name in ["Legacy app server", "Quiz backend"] { set_needs(dev, name, ["Apps database"]) }
  set_needs(dev, "Elections database", ["Backup storage"])
  dev
}
