import test_tabs { css }
import server/scenarios { anonymous }
import ./account { joined, signed_in }
import ./main { play }

with scenarios

test "a coordinator lists a place, and is told of a mistake" with test_tabs {
  play(() => {
    tab = signed_in("admin").open_tab("/")
    expect tab.is_visible("No places are listed yet.")
    tab.click("Add a place")
    tab.type("Name", "Ash Ford")
    tab.type("Area", "Lowfield")
    tab.type("Kind", "Ford")
    tab.type("Hours until a sighting is stale", "0")
    tab.click("Add")
    expect tab.is_visible("Choose from 1 to 48 hours.")
    tab.type("Hours until a sighting is stale", "2")
    tab.click("Add")
    expect tab.texts(css("td"))[..4] == ["Ash Ford", "Lowfield", "Ford", "2 hours"]
  })
}

test "a place isn't listed twice, however its name is typed" {
  play(() => {
    admin = signed_in("admin")
    _ = admin.send(Server.places.add(PlaceDetails { name: "Mill Bridge" }))
    expect admin.send(Server.places.add(PlaceDetails { name: " mill  BRIDGE" })) fails e
      and e.message == "There's already a place with that name."
  })
}

test "neither a field worker nor a visitor can list a place" {
  play(() => {
    adding = Server.places.add(PlaceDetails { name: "Mill Bridge" })
    expect joined("ann").send(adding) fails e and e.message == "Only a coordinator can do that."
    expect anonymous().send(adding) fails e and e.kind is :signed_out
  })
}
