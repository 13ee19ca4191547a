import test_tabs { css }
import server/scenarios
import ./account { joined }
import ./main { play }
import ./people { invited }

test "an officer adds a stretch, and a member can't" with scenarios, test_tabs {
  play(() => {
    tab = invited("rina", :officer).0.open_tab("/")
    tab.type("Name", "Titas")
    tab.click("Add stretch")
    expect tab.texts(css("main li")) == ["Titas"]
    expect joined("ann").send(Server.stretches.add("Gomti")) fails e and e.kind is :forbidden
  })
}
