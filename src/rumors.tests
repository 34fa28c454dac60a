import test_tabs { css }
import server/scenarios { wait }
import ./helpers { add_place, heard, joined, play, saw, signed_in }

with scenarios, test_tabs

test "a rumor is listed until it's traced, old or archived" {
  play(() => {
    (bridge, ford, ann) = (add_place("Mill Bridge"), add_place("Ash Ford"), joined("Ann"))
    _ = heard(ann, ford, :blocked)
    wait(6h + 1m)
    _ = (
      saw(joined("Bo"), bridge, :blocked),
      heard(ann, bridge, :blocked),
      heard(ann, ford, :passable),
    )
    tab = signed_in("admin").open_tab("/rumors")
    expect tab.texts(css("li strong"))
      == ["Ash Ford is said to be passable", "Mill Bridge is said to be not passable"]

    tab.click("Trace Mill Bridge #2")
    tab.click("Link to source: #2")
    tab.click(css("input[name=source]"))
    tab.click("Link them")
    tab.click("Rumors")
    expect tab.texts(css("li strong")) == ["Ash Ford is said to be passable"]
    expect ann.send(Server.rumors.untraced()) fails e and e.kind is :forbidden

    tab.click("Places")
    tab.click("Archive Ash Ford")
    tab.click("Rumors")
    expect tab.is_visible("There are no recent rumors to trace.")
  })
}

test "a lead is shown to its writer and to coordinators, but not to other workers" {
  play(() => {
    address = "/board/{add_place("Mill Bridge")}"
    tab = joined("Ann").open_tab(address)
    tab.click("I heard about it")
    tab.click("Not passable")
    tab.type("How can we reach them? (optional)", "Mrs Okafor, at the shelter")
    tab.click("Post")

    shown: List<Text> = ["Private lead: Mrs Okafor, at the shelter"]
    expect tab.texts(css(".lead")) == shown
    expect signed_in("admin").open_tab("/rumors").texts(css(".lead")) == shown
    expect joined("Bo").open_tab(address).texts(css(".who, .lead")) == ["Ann heard it secondhand"]
  })
}
