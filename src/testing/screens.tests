// Opens the page's screens, and reads what they show.
import test_tabs { BrowserTab, css }
import server/scenarios { TestClient }
import ./lookups { find_piece, find_service }

// The labels of the field that chooses services, in a piece's form and in a service's.
pub const uses_field = "Services it uses"
pub const needs_field = "Services it needs (optional)"

pub fn open_piece(client: TestClient, title: Str) -> BrowserTab {
  client.open_tab("/pieces/{find_piece(client, title).id}")
}

pub fn open_service(client: TestClient, name: Str) -> BrowserTab {
  client.open_tab("/services/{find_service(client, name).id}")
}

pub fn header_buttons(tab: BrowserTab) -> List<Text> { tab.texts(css("main header button")) }

// Each figure at the top of a screen, with its label and its note.
pub fn stats(tab: BrowserTab) -> List<Text> { tab.texts(css(".stats > div")) }

pub fn table_rows(tab: BrowserTab) -> List<Text> { tab.texts(css("tbody tr")) }

pub fn history_lines(tab: BrowserTab) -> List<Text> { tab.texts(css(".history p")) }

pub fn listed_under(tab: BrowserTab, heading: Str) -> List<Text> {
  tab.texts(css("section[aria-label='{heading}'] li"))
}

// ## The planner

// Monthly bill, Unused, Within reach, Held and No longer paid, in that order.
pub fn bill(tab: BrowserTab) -> List<Text> { tab.texts(css(".bill > div")) }

// These three read the preview.
pub fn saving(tab: BrowserTab) -> Text { tab.texts(css(".saving p")).join(" | ") }
pub fn freed_services(tab: BrowserTab) -> List<Text> { tab.texts(css(".freed li")) }
pub fn still_paid_for(tab: BrowserTab) -> List<Text> { tab.texts(css(".missed li")) }
