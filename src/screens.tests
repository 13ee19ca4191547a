// Getting from one screen to another.
import test_tabs { css }
import server/scenarios { TestClient, anonymous }
import ./account { joined }
import ./closures
import ./main { play }
import ./rice { spring }

with scenarios

test "a fisher goes from their rice back to the river" with test_tabs {
  play(() => {
    tab = spring().ann.open_tab("/my-rice")
    tab.click("River")
    expect tab.address() == "/" and tab.texts(css("h1")) == ["Your waters"]
  })
}

// A link whose address can't be built is drawn without one, and panics only when it's pressed.
fn expect_working_links(reader: TestClient, screens: [Text]) {
  tab = reader.open_tab("/")
  for name in tab.texts(css("header nav a")).reversed() {
    tab.click(css("header nav a", text: name))
    expect tab.texts(css("header nav a[aria-current=page]")) == [name]
    expect not tab.is_visible("Go to the river")  // That's on the error page.
  }

  for screen in screens {
    tab.visit(screen)
    expect tab.count(css("a")) > 0 and tab.texts(css("a:not([href])")) == []
    expect not tab.is_visible("Go to the river")
  }

  tab.close()
}

test "every link on every screen has an address, and the bar's lead where they say" with test_tabs {
  set_time_limit(5m)
  play(() => {
    it = spring()
    closure_id = copy it.rina.send(Server.closures.list())[0].id
    for_members: List<Text> = ["/", "/closures", "/my-rice", "/account"]
    expect_working_links(anonymous(), ["/", "/forgot-password", "/reset"])
    expect_working_links(joined("bo"), for_members)
    expect_working_links(it.ann, for_members)
    expect_working_links(
      it.rina,
      for_members + [
        "/closures/new", "/closures/{closure_id}/edit", "/fishers", "/fishers/{it.ann_id}",
        "/people",
        "/rice", "/rice/{it.season_id}", "/stretches", "/record",
      ],
    )
  })
}
