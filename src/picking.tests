// What the forms do with text that's typed into their field for services.
import test_tabs { BrowserTab, css, role }
import server/scenarios { TestClient }
import ./importing { sample_desk }
import ./inventory { add_service, desk_seen_by, find_piece, open_piece }
import ./main { play }
import ./needs { needs_of, open_service }

with scenarios, test_tabs

const uses_field = "Services it uses"
const needs_field = "Services it needs (optional)"

fn services_of(client: TestClient, title: Str) -> List<Text> {
  ids = find_piece(client, title).details.service_ids
  desk_seen_by(client).services.filter(it => ids.has(it.id)).map(it => Text(it.details.name))
}

// Opens Add a piece, and fills in all but the services.
fn new_piece_form(dev: TestClient, title: Str) -> BrowserTab {
  tab = dev.open_tab("/pieces")
  tab.click("Add a piece")
  tab.type("Title", title)
  tab.type("Hours to freeze it", "3")
  tab
}

test "a new piece lists the service whose name was typed and tabbed past" {
  play(() => {
    dev = sample_desk()
    tab = dev.open_tab("/pieces")
    tab.click("Add a piece")
    for (field, text) in [("Title", "Best pizza poll"), (uses_field, "reader  POLLS")] {
      expect tab.is_focused(field)
      tab.type(field, text)
      tab.press("tab")
    }

    expect tab.is_focused("Hours to freeze it")
    tab.type("Hours to freeze it", "3")
    tab.click("Add")
    expect services_of(dev, "Best pizza poll") == ["Reader polls"]
    expect dev.open_tab("/").texts(css("tbody tr")).has("Reader polls 1 live piece $95 3 h $31.67")
  })
}

test "an edited piece gains the service whose name was typed" {
  play(() => {
    dev = sample_desk()
    tab = open_piece(dev, "City salaries 2014")
    tab.click("Edit")
    tab.type(uses_field, "Geocoding API")
    tab.click("Save")
    expect services_of(dev, "City salaries 2014") == ["Geocoding API", "Search cluster"]
  })
}

test "an edited or a new service needs the one whose name was typed" {
  play(() => {
    dev = sample_desk()
    tab = open_service(dev, "Quiz backend")
    tab.click("Edit")
    tab.type(needs_field, "Reader polls")
    tab.click("Save")
    expect needs_of(dev, "Quiz backend") == ["Reader polls"]

    for button in ["Services", "Add a service"] { tab.click(button) }
    tab.type("Name", "Queue")
    tab.type("Dollars a month", "20")
    tab.type(needs_field, "Reader polls")
    tab.click("Add")
    expect needs_of(dev, "Queue") == ["Reader polls"]
  })
}

test "text that isn't a service's name stops the form, which says why and keeps it" {
  play(() => {
    dev = sample_desk()
    (before, tab) = (desk_seen_by(dev), new_piece_form(dev, "Best pizza poll"))
    for text in ["Reader", "Quiz backend; Nope"] {
      tab.type(uses_field, text)
      tab.click("Add")
      expect desk_seen_by(dev) == before
      expect tab.value("Title") == "Best pizza poll" and tab.value(uses_field) == text
      expect tab.texts(css(".field-error"))
        == ["No running service is called “{text}”. Choose one from the list, or clear this."]
    }

    tab.type(uses_field, "Reader polls")
    tab.click("Add")
    expect services_of(dev, "Best pizza poll") == ["Reader polls"]
  })
}

test "Enter chooses a whole name over a longer one, and otherwise the first match" {
  play(() => {
    dev = sample_desk()
    for name in ["Postgres", "Legacy Postgres"] { _ = add_service(dev, name, 10) }
    (typed, chosen) = each(("Postgres", "Postgres"), ("Legacy Post", "Legacy Postgres"))
    tab = new_piece_form(dev, "Lookup")
    tab.type(uses_field, typed)
    tab.press("enter")
    expect tab.value(uses_field) == ""
    tab.click("Add")
    expect services_of(dev, "Lookup") == [chosen]
  })
}

test "another service can be picked from the list after a whole name has been typed" {
  play(() => {
    dev = sample_desk()
    for name in ["Postgres", "Legacy Postgres"] { _ = add_service(dev, name, 10) }
    tab = new_piece_form(dev, "Lookup")
    tab.type(uses_field, "Postgres")
    if each(true, false) {
      tab.click(role(:option, "Legacy Postgres"))
    } else {
      for key in ["down", "enter"] { tab.press(key) }
    }

    tab.click("Add")
    expect services_of(dev, "Lookup") == ["Legacy Postgres"]
  })
}
