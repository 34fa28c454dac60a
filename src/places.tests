import test_tabs { css }
import server/scenarios { anonymous, wait }
import ./helpers { add_place, archive, joined, play, signed_in }

with scenarios

test "a coordinator lists a place, and is told of a mistake" with test_tabs {
  play(() => {
    tab = signed_in("admin").open_tab("/places")
    expect tab.is_visible("No places are listed yet.")
    tab.click("Add a place")
    tab.type("Name", "Ash Ford")
    tab.type("Area", "Lowfield")
    tab.type("Kind", "Ford")
    tab.type("Hours until a sighting is stale", "0")
    tab.click("Add")
    expect tab.is_visible("Choose from 1 to 48 hours.")
    tab.type("Hours until a sighting is stale", "2")
    tab.click("Add")
    expect tab.texts(css("td"))[..4] == ["Ash Ford", "Lowfield", "Ford", "2 hours"]
  })
}

test "a place isn't listed twice, however its name is typed" {
  play(() => {
    admin = signed_in("admin")
    _ = admin.send(Server.places.add(PlaceDetails { name: "Mill Bridge" }))
    expect admin.send(Server.places.add(PlaceDetails { name: " mill  BRIDGE" })) fails e
      and e.message == "There's already a place with that name."
  })
}

test "a name that's pasted from a message, or run together, is still taken" {
  play(() => {
    _ = add_place("B 27 Bridge")
    expect add_place(each("B 27 Bridge\u{200E}", "B27 Bridge")) fails e
      and e.message == "There's already a place with that name."
  })
}

test "a name is taken whichever apostrophe a phone types, but not with none" {
  play(() => {
    _ = add_place("St Mary's Bridge")
    expect add_place("St Mary’s Bridge") fails e
      and e.message == "There's already a place with that name."
    _ = add_place("St Marys Bridge")
  })
}

test "a name stays taken while its place is archived, even for a renaming" {
  play(() => {
    (admin, bridge, ford) = (signed_in("admin"), add_place("Mill Bridge"), add_place("Ash Ford"))
    archive(admin, bridge)
    renaming = Edit.of(PlaceDetails { name: "Ash Ford" }, PlaceDetails { name: "mill bridge" })
    taken = "There's already a place with that name."
    expect add_place("Mill Bridge") fails e and e.message == taken
    expect admin.send(Server.places.update(ford, renaming)) fails e and e.message == taken
  })
}

test "a coordinator edits, archives and restores a place" with test_tabs {
  play(() => {
    _ = add_place("Mill Brige")
    tab = signed_in("admin").open_tab("/places")
    tab.click("Edit Mill Brige")
    tab.type("Name", "Mill Bridge")
    tab.click("Save")
    tab.click("Archive Mill Bridge")
    expect tab.texts(css("td"))[0] == "Mill Bridge Archived"
    wait(1s)
    tab.click("Restore Mill Bridge")
    expect tab.texts(css("td"))[0] == "Mill Bridge"
  })
}

test "a screen that's out of date can't overwrite or archive a place" {
  play(() => {
    (admin, id) = (signed_in("admin"), add_place("Mill Bridge"))
    seen = copy admin.send(Server.places.list())[0]
    shortened = Edit.of(seen.details, PlaceDetails { ..seen.details, fresh_hours: 1 })
    renamed = Edit.of(seen.details, PlaceDetails { name: "Old Bridge" })
    _ = admin.send(Server.places.update(id, shortened))
    expect admin.send(Server.places.update(id, renamed)) fails e and e.code == "changed_elsewhere"
    expect admin.send(Server.places.set_archived(Seen.of(seen), true)) fails e
      and e.code == "changed_elsewhere"
  })
}

test "neither a field worker nor a visitor can change the list" {
  play(() => {
    id = add_place("Mill Bridge")
    seen = copy signed_in("admin").send(Server.places.list())[0]
    ford = PlaceDetails { name: "Ash Ford" }
    for (client, kind) in [(joined("ann"), "forbidden"), (anonymous(), "signed_out")] {
      expect client.send(Server.places.add(ford)) fails e and e.kind.name == kind
      expect client.send(Server.places.update(id, Edit.of(seen.details, ford))) fails e
        and e.kind.name == kind
      expect client.send(Server.places.set_archived(Seen.of(seen), true)) fails e
        and e.kind.name == kind
    }
  })
}
