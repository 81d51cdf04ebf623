import test_tabs { css }
import server/scenarios
import ./inventory { find_service, small_desk }
import ./main { play }
import ./people { invited }

with scenarios

test "a developer lists a service, and is told of each mistake" with test_tabs {
  play(() => {
    tab = invited("dev", :developer).0.open_tab("/")
    expect tab.is_visible("No services have been listed yet.")
    tab.click("Add a service")
    tab.type("Name", "Tiles")
    tab.type("Dollars a month", "-5")
    tab.click("Add")
    expect tab.is_visible("Enter a cost from $0 to $10,000,000.")
    tab.type("Dollars a month", "1200.50")
    tab.click("Add")
    expect tab.texts(css("tbody td")) == ["Tiles", "$1,200.50"]

    tab.click("Add a service")
    tab.type("Name", " TILES ")
    tab.type("Dollars a month", "3")
    tab.click("Add")
    expect tab.is_visible("There's already a service called Tiles.")
  })
}

test "a service is deleted only if no piece lists it" {
  play(() => {
    dev = small_desk()
    expect dev.send(Server.services.delete(Seen.of(find_service(dev, "Search")))) fails e
      and e.message == "“School finder” lists Search, so it can't be deleted."
    deleting = Server.services.delete(Seen.of(find_service(dev, "Polls")))
    dev.send(deleting)
    expect dev.send(deleting) fails e and e.message == "That service has been deleted."
  })
}
