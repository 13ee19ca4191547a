import test_tabs { BrowserTab, css }
import server/scenarios { TestClient, becomes_true }
import ../share/closing { closure }
import ../share/waters { permit }
import ./fishers { add_fisher, enrolled }
import ./main { play }
import ./permits
import ./seasons { add_season }
import ./stretches { RiverIds, add_river, officer }
import ./closures

with scenarios

pub data Spring {
  rina: TestClient,
  ann: TestClient,
  ann_id: Text,
  river: RiverIds,
  season_id: Text,
}

// A season from March 1 to 10, with 100 kg. Ann loses March 1 to 6, Karim 4 to 6, Mala 4 to 8, and
// Nuru nothing. That's 14 days, so the exact shares are 42.86, 21.43 and 35.71 kg.
pub fn spring() -> Spring {
  rina = officer()
  (river, (ann, ann_id)) = (add_river(rina), enrolled(rina, "ann"))
  rina.send(Server.permits.issue(ann_id, permit([river.khal], 1, 31)))
  rina.send(
    Server.permits.issue(add_fisher(rina, "Karim"), permit([river.titas, river.gomti], 1, 31))
  )
  rina.send(Server.permits.issue(add_fisher(rina, "Mala"), permit([river.gomti], 1, 31)))
  rina.send(
    Server.permits.issue(add_fisher(rina, "Nuru"), permit([river.meghna, river.khal], 1, 31))
  )
  rina.send(Server.closures.declare(closure(river.titas, :upstream, 1, 6)))
  rina.send(Server.closures.declare(closure(river.khal, :one_stretch, 2, 3)))
  rina.send(Server.closures.declare(closure(river.gomti, :one_stretch, 4, 8)))
  Spring { season_id: add_season(rina, 1, 10, 100), rina, ann, ann_id, river }
}

fn column(tab: BrowserTab, number: Int) -> List<Text> {
  tab.texts(css("tbody td:nth-child({number})"))
}

test "an officer sees each fisher's days and rice, and they follow a new closure" with test_tabs {
  play(() => {
    Spring { rina, river, season_id, .. } = spring()
    tab = rina.open_tab("/rice/{season_id}")
    expect tab.texts(css(".stats dd")) == ["100 kg", "3 of 4", "14", "7.14 kg"]
    expect column(tab, 1) == ["ann", "Karim", "Mala", "Nuru"]
    expect column(tab, 4) == ["6", "3", "5", "0"] and column(tab, 5) == ["43", "21", "36", "0"]

    // Only March 10 is in the season, so that makes 18 days.
    rina.send(Server.closures.declare(closure(river.meghna, :upstream, 10, 20)))
    expect becomes_true(5s, () => column(tab, 4) == ["7", "4", "6", "1"])
    expect column(tab, 5) == ["39", "22", "33", "6"]
  })
}
