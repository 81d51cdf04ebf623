import server/scenarios { TestClient, anonymous, kill, start }
import ./inventory
import ./main { play }
import ./testing/accounts { invited }
import ./testing/desks { small_desk }
import ./testing/lookups { desk_seen_by }

test "the desk survives a crash, and a viewer sees it but a visitor doesn't" with scenarios {
  play(() => {
    before = desk_seen_by(small_desk())
    kill()
    start([])
    expect desk_seen_by(invited("vi").0) == before
    expect before.services.map(it => Text(it.details.name))
      == ["Database", "Polls", "Search", "Tiles", "Video"]
    expect anonymous().send(Server.inventory.whole_desk()) fails e and e.kind is :signed_out
  })
}
