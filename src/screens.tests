// Getting from one screen to another.
import test_tabs { css }
import server/scenarios
import ./main { play }
import ./rice { spring }

with scenarios

test "a fisher goes from their rice back to the river" with test_tabs {
  play(() => {
    tab = spring().ann.open_tab("/my-rice")
    tab.click("River")
    expect tab.address() == "/" and tab.texts(css("h1")) == ["Your waters"]
  })
}
