// What the forms do with text that's typed into their field for services.
import test_tabs { BrowserTab, css, role, wait }
import server/scenarios { TestClient }
import ./main { play }
import ./testing/accounts { invited }
import ./testing/actions { add_piece, add_service, set_needs, shutting_down }
import ./testing/desks { sample_desk, small_desk }
import ./testing/lookups { desk_seen_by, find_service, needs_of, services_of }
import ./testing/screens { needs_field, open_piece, open_service, table_rows, uses_field }

with scenarios, test_tabs

// Opens Add a piece, and fills in all but the services.
fn new_piece_form(dev: TestClient, title: Str) -> BrowserTab {
  tab = dev.open_tab("/pieces")
  tab.click("Add a piece")
  tab.type("Title", title)
  tab.type("Hours to freeze it", "3")
  tab
}

test "a new piece lists the service whose name was typed and tabbed past" {
  play(() => {
    dev = sample_desk()
    tab = dev.open_tab("/pieces")
    tab.click("Add a piece")
    for (field, text) in [("Title", "Best pizza poll"), (uses_field, "reader  POLLS")] {
      expect tab.is_focused(field)
      tab.type(field, text)
      tab.press("tab")
    }

    expect tab.is_focused("Hours to freeze it")
    tab.type("Hours to freeze it", "3")
    tab.click("Add")
    expect services_of(dev, "Best pizza poll") == ["Reader polls"]
    expect table_rows(dev.open_tab("/")).has("Reader polls 1 live piece $95 3 h $31.67")
  })
}

test "an edited piece gains the service whose name was typed" {
  play(() => {
    dev = sample_desk()
    tab = open_piece(dev, "City salaries 2014")
    tab.click("Edit")
    tab.type(uses_field, "Geocoding API")
    tab.click("Save")
    expect services_of(dev, "City salaries 2014") == ["Search cluster", "Geocoding API"]
  })
}

test "an edited or a new service needs the one whose name was typed" {
  play(() => {
    dev = sample_desk()
    tab = open_service(dev, "Quiz backend")
    tab.click("Edit")
    tab.type(needs_field, "Reader polls")
    tab.click("Save")
    expect needs_of(dev, "Quiz backend") == ["Reader polls"]

    for button in ["Services", "Add a service"] { tab.click(button) }
    tab.type("Name", "Queue")
    tab.type("Dollars a month", "20")
    tab.type(needs_field, "Reader polls")
    tab.click("Add")
    expect needs_of(dev, "Queue") == ["Reader polls"]
  })
}

test "text that isn't a service's name stops the form, which says why and keeps it" {
  play(() => {
    dev = sample_desk()
    (before, tab) = (desk_seen_by(dev), new_piece_form(dev, "Best pizza poll"))
    for text in ["Reader", "Quiz backend; Nope"] {
      tab.type(uses_field, text)
      tab.click("Add")
      expect desk_seen_by(dev) == before
      expect tab.value("Title") == "Best pizza poll" and tab.value(uses_field) == text
      expect tab.texts(css(".field-error"))
        == ["No running service is called “{text}”. Choose one from the list, or clear this."]
    }

    tab.type(uses_field, "Reader polls")
    tab.click("Add")
    expect services_of(dev, "Best pizza poll") == ["Reader polls"]
  })
}

test "Enter chooses a whole name over a longer one, and otherwise the first match" {
  play(() => {
    dev = sample_desk()
    for name in ["Postgres", "Legacy Postgres"] { _ = add_service(dev, name, 10) }
    (typed, chosen) = each(("Postgres", "Postgres"), ("Legacy Post", "Legacy Postgres"))
    tab = new_piece_form(dev, "Lookup")
    tab.type(uses_field, typed)
    tab.press("enter")
    expect tab.value(uses_field) == ""
    tab.click("Add")
    expect services_of(dev, "Lookup") == [chosen]
  })
}

test "another service can be picked from the list after a whole name has been typed" {
  play(() => {
    dev = sample_desk()
    for name in ["Postgres", "Legacy Postgres"] { _ = add_service(dev, name, 10) }
    tab = new_piece_form(dev, "Lookup")
    tab.type(uses_field, "Postgres")
    if each(true, false) {
      tab.click(role(:option, "Legacy Postgres"))
    } else {
      for key in ["down", "enter"] { tab.press(key) }
    }

    tab.click("Add")
    expect services_of(dev, "Lookup") == ["Legacy Postgres"]
  })
}

test "Enter adds nothing for a name that already has a chip, or for blank text" {
  play(() => {
    dev = small_desk()
    _ = add_service(dev, "Legacy Tiles", 10)
    tab = open_piece(dev, "Flood map")
    tab.click("Edit")
    tab.type(uses_field, "tiles")
    tab.press("enter")
    expect chips_in(tab) == ["Tiles"] and tab.value(uses_field) == ""
    tab.type(uses_field, "  ")
    tab.press("enter")
    expect tab.count(css("dialog")) == 0 and services_of(dev, "Flood map") == ["Tiles"]
  })
}

test "typed text is judged by the services as they are when the form is sent" {
  play(() => {
    dev = small_desk()
    tab = new_piece_form(dev, "Quiz")
    tab.type(uses_field, "Polls")
    dev.send(shutting_down(dev, "Polls"))
    wait(5s)
    tab.press_in("Title", "enter")
    expect tab.has_text(css(".field-error"), "No running service is called “Polls”.")

    tab.type(uses_field, "Fonts")
    tab.press_in("Title", "enter")
    _ = add_service(dev, "Fonts", 40)
    wait(5s)
    tab.press_in("Title", "enter")
    expect services_of(dev, "Quiz") == ["Fonts"]
  })
}

test "a typed service isn't lost to someone else's change of the same list" {
  play(() => {
    dev = small_desk()
    tab = open_service(dev, "Video")
    tab.click("Edit")
    tab.type(needs_field, "Tiles")
    set_needs(invited("dan", :developer).0, "Video", ["Polls"])
    wait(5s)
    tab.press_in("Name", "enter")
    tab.click("Use theirs")
    expect chips_in(tab) == ["Polls"] and tab.value(needs_field) == "Tiles"
    tab.press_in("Name", "enter")
    expect needs_of(dev, "Video") == ["Polls", "Tiles"]
  })
}

// ## Any typing, in any of the forms

table Form     | field: Str  | first_field: Str {
  new_piece    | uses_field  | "Title"
  edit_piece   | uses_field  | "Title"
  new_service  | needs_field | "Name"
  edit_service | needs_field | "Name"
}

// Whichever form this opens, it would save something called "Subject".
fn Form.open(self, dev: TestClient) -> BrowserTab {
  match self {
    :new_piece => new_piece_form(dev, "Subject")
    :edit_piece => {
      add_piece(dev, "Subject", 1, [find_service(dev, "Tiles").id])
      tab = open_piece(dev, "Subject")
      tab.click("Edit")
      tab
    }
    :new_service => {
      tab = dev.open_tab("/services")
      tab.click("Add a service")
      tab.type("Name", "Subject")
      tab.type("Dollars a month", "20")
      tab
    }
    :edit_service => {
      _ = add_service(dev, "Subject", 20)
      set_needs(dev, "Subject", ["Tiles"])
      tab = open_service(dev, "Subject")
      tab.click("Edit")
      tab
    }
  }
}

fn Form.saved(self, dev: TestClient) -> List<Text> {
  if self is :new_piece | :edit_piece {
    services_of(dev, "Subject")
  } else {
    needs_of(dev, "Subject")
  }
}

// `means` is the service that the text is the whole name of, if the field offers one.
table Typing | text: Str         | means: Str? {
  whole      | "Video"           | "Video"
  in_another | "tiles"           | "Tiles"
  respaced   | " LEGACY  tiles " | "Legacy Tiles"
  overshot   | "Videos"          | none
  partial    | "Til"             | none
  shut_down  | "Polls"           | none
  blank      | "  "              | none
}

// What's done between typing and sending the form.
type Step = nothing | enter | tab | retype | remove_a_chip

test "a form saves just the services that it shows, or says why not and keeps the text" {
  set_time_limit(5m)
  (form, typing) = (each(Form.all), each(Typing.all))

  // The forms share the field, so one of them tries its keys and chips.
  step: Step = if form is :edit_piece { each(Step.all) } else { :nothing }
  play(() => {
    dev = small_desk()
    _ = add_service(dev, "Legacy Tiles", 10)
    dev.send(shutting_down(dev, "Polls"))
    tab = form.open(dev)
    before = desk_seen_by(dev)

    if step is :retype { tab.type(form.field, "Search") }
    tab.type(form.field, typing.text)
    var chips = chips_in(tab), text = tab.value(form.field)
    if step is :enter | :tab { tab.press(step.name) }
    if step is :remove_a_chip and not chips.is_empty() {
      tab.press_in(css(".chip-remove"), "enter")
    }

    // Enter has sent the form already, if it had nothing to pick.
    if tab.count(css("dialog")) == 1 {
      (chips, text) = (chips_in(tab), tab.value(form.field))
      tab.press_in(form.first_field, "enter")
    }

    if typing.means is none and not text.is_blank() {
      expect tab.value(form.field) == typing.text and tab.count(css(".field-error")) == 1
      expect desk_seen_by(dev) == before
      return
    }

    var shown = Set.of(chips)
    if typing.means is some(name) { shown.add(name) }
    expect tab.count(css("dialog")) == 0 and Set.of(form.saved(dev)) == shown
  })
}

fn chips_in(tab: BrowserTab) -> List<Text> {
  tab.texts(css(".chip")).map(it => it.replace(" ×", ""))
}
