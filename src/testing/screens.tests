// Opens the page's screens, and reads what they show.
import test_tabs { BrowserTab }
import server/scenarios { TestClient }
import ./lookups { find_piece, find_service }

pub fn open_piece(client: TestClient, title: Str) -> BrowserTab {
  client.open_tab("/pieces/{find_piece(client, title).id}")
}

pub fn open_service(client: TestClient, name: Str) -> BrowserTab {
  client.open_tab("/services/{find_service(client, name).id}")
}
