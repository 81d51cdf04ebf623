// The planner's scenes. Each figure is worked out by hand from `small_desk`.
import test_tabs { BrowserTab, css }
import server/scenarios
import ./account { signed_in }
import ./inventory { small_desk }
import ./main { play }
import ./protections { editor_protecting }
import ./retiring { freezing }

with scenarios, test_tabs

fn bill(tab: BrowserTab) -> List<Text> { tab.texts(css(".bill > div")) }

test "an empty desk says where to begin" {
  play(() => {
    tab = signed_in("admin").open_tab("/")
    tab.click("List the services")
    expect tab.is_visible("Add a service")
  })
}

test "services are ranked by money saved per hour, and not by cost" {
  play(() => {
    tab = small_desk().open_tab("/")
    expect tab.texts(css("tbody tr")) == [
      "Polls No live piece uses it $50 Shut down",
      "Database 2 live pieces · also frees Search $600 3 h $200.00",
      "Tiles 2 live pieces $900 6 h $150.00",
      "Video 1 live piece $1,200 10 h $120.00",
      "Search 1 live piece $100 1 h $100.00",
    ]
    expect (tab.attribute(css("tbody tr:nth-child(3) .bar > span"), "style") else "").contains(
      "75%"
    )
  })
}

test "the ranking and the bill follow a protection, a freeze and a shutdown" {
  play(() => {
    (dev, _) = (small_desk(), editor_protecting("Flood map"))
    dev.send(freezing(dev, ["School finder"]))
    tab = dev.open_tab("/")
    tab.click("Shut down Search")
    tab.click("Shut it down")
    expect tab.texts(css("tbody tr")) == [
      "Polls No live piece uses it $50 Shut down",
      "Database 1 live piece $600 2 h $300.00",
      "Video 1 live piece $1,200 10 h $120.00",
      "Tiles 2 live pieces · held by “Flood map” $900 Held",
    ]
    expect bill(tab) == [
      "Monthly bill $2,750 $33,000 a year",
      "Unused $50 can be shut down now",
      "Within reach $1,800 by freezing pieces",
      "Held $900 by protected pieces",
      "Already saved $100 $1,200 a year",
    ]
  })
}
