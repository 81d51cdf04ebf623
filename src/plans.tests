import test_tabs { css }
import server/scenarios
import ./account { signed_in }
import ./inventory { find_piece, small_desk }
import ./main { play }
import ./people { invited }
import ./retiring { freezing }

with scenarios

test "an editor reviews a developer's plan, whose figures follow the desk" with test_tabs {
  play(() => {
    dev = small_desk()
    tab = dev.open_tab("/plans")
    expect tab.is_visible("No plans have been saved")
    tab.click("Planner")
    tab.click("Tick every piece on Database")
    tab.click("Tick every piece on Tiles")
    tab.click("Save as a plan")
    tab.type("Name", "Spring")
    tab.click("Save")
    expect tab.texts(css(".stats > div")) == [
      "Still to save each month $1,600 Database, Search, Tiles",
      "Work left 7 h 3 pieces",
      "Frozen 0 of 3",
    ]

    dev.send(freezing(dev, ["Rent map"]))
    review = invited("edith", :editor).0.open_tab(tab.address())
    expect not review.is_visible("Delete")
    review.click("Protect Flood map")
    review.type("Why must it stay interactive?", "It's flood season.")
    review.click("Protect it")
    expect review.texts(css(".stats > div")) == [
      "Still to save each month $700 Database, Search",
      "Work left 1 h 1 piece",
      "Frozen 1 of 3",
    ]

    review.click("Plans")
    expect review.texts(css("article > *")).filter(it => not it.is_empty()) == [
      "Spring Saved by dev on Mar 1, 2027.",
      "$700 a month still to save, for 1 h of work.",
      "1 of 3 frozen 1 protected",
    ]

    expect (review.attribute(css("article .bar > span"), "style") else "").contains("33%")
    review.click("Spring")
    review.click("Open in the planner")
    expect review.texts(css(".freed li")) == ["Database $600", "Search $100"]
    expect review.is_visible("Protected, so left out: “Flood map”.")

    tab.click("Delete")
    tab.click("Delete it")
    expect tab.is_visible("No plans have been saved")
  })
}

test "a viewer can't save a plan, and only its author or an admin can delete one" {
  play(() => {
    dev = small_desk()
    adding = Server.plans.add([find_piece(dev, "Rent map").id], "Spring")
    expect invited("vi").0.send(adding) fails e and e.kind is :forbidden
    deleting = Server.plans.delete(dev.send(adding))
    for other in [invited("edith", :editor).0, invited("dan", :developer).0] {
      expect other.send(deleting) fails e
        and e.message
          == "Only the developer or editor who saved a plan, or an admin, can delete it."
    }

    signed_in("admin").send(deleting)
    expect dev.send(deleting) fails e and e.message == "That plan has been deleted."
    expect dev.send(Server.plans.add([], "Empty")) fails e and e.kind is :invalid
    expect dev.send(Server.plans.add(["gone"], "Stale")) fails e and e.kind is :invalid
  })
}
