// Getting from one screen to another.
import test_tabs { BrowserTab, css }
import server/scenarios { TestClient, anonymous }
import ./account { joined }
import ./closures
import ./cooperative { Cooperative, spring }
import ./main { play }

with scenarios

test "a fisher goes from their rice back to the river" with test_tabs {
  play(() => {
    tab = spring().ann.open_tab("/my-rice")
    tab.click("River")
    expect tab.address() == "/" and tab.texts(css("h1")) == ["Your waters"]
  })
}

// A link whose address can't be built is drawn without one, and panics only when it's pressed.
fn expect_working_links(reader: TestClient, screens: [Text]) {
  tab = reader.open_tab("/")
  for name in tab.texts(css("header nav a")).reversed() {
    tab.click(css("header nav a", text: name))
    expect tab.texts(css("header nav a[aria-current=page]")) == [name]
    expect not tab.is_visible("Go to the river")  // That's on the error page.
  }

  for screen in screens {
    tab.visit(screen)
    expect tab.count(css("a")) > 0 and tab.texts(css("a:not([href])")) == []
    expect not tab.is_visible("Go to the river")
  }

  tab.close()
}

const for_members: List<Text> = ["/", "/closures", "/my-rice", "/account"]

fn for_officers(it: Cooperative) -> List<Text> {
  closure_id = copy it.rina.send(Server.closures.list())[0].id
  for_members + [
    "/closures/new",
    "/closures/{closure_id}/edit",
    "/fishers",
    "/fishers/{it.id_of(:ann)}",
    "/people",
    "/rice",
    "/rice/{it.season_id}",
    "/stretches",
    "/record",
  ]
}

test "every link on every screen has an address, and the bar's lead where they say" with test_tabs {
  set_time_limit(5m)
  play(() => {
    it = spring()
    expect_working_links(anonymous(), ["/", "/forgot-password", "/reset"])
    expect_working_links(joined("bo"), for_members)
    expect_working_links(it.ann, for_members)
    expect_working_links(it.rina, for_officers(it))
  })
}

// The bar moves to the top just above 768 pixels, and gets its full size back at 1,024.
fn expect_to_fit_tablets(tab: BrowserTab) {
  for width in [700, 768, 769, 800, 900, 1024] {
    tab.resize(width, 1000)
    controls = tab.bounding_boxes(css(".shell > header :is(a, button)"))

    // That's the six screens, the brand, the language, the account and Sign out.
    expect controls.size == 10 and not tab.overflows_horizontally(css("html"))
    for i, box in controls {
      expect box.x >= 0 and box.x + box.width <= F64(width)
      expect controls[..i].all(other => not other.overlaps(box))
    }
  }
}

test "on a tablet, an officer reaches every screen and Sign out without scrolling sideways"
    with test_tabs {
  set_time_limit(5m)
  play(() => {
    it = spring()
    tab = it.rina.open_tab("/")
    for screen in for_officers(it) {
      tab.visit(screen)
      expect_to_fit_tablets(tab)
    }

    tab.click("বাংলা (Bangla)")
    expect_to_fit_tablets(tab)
    tab.click("English")
    tab.resize(800, 1000)
    tab.click("Sign out")
    expect tab.is_visible("Sign in")
  })
}
