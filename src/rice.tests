import calls { Edit }
import tasks
import test_tabs { css }
import server/scenarios { TestClient, becomes_true, kill, start, wait }
import ./account { signed_in }
import ../share/closing { closure }
import ../share/waters { permit }
import ./cooperative { wait_past_march_10 }
import ./fishers { add_fisher, enrolled, remove_fisher }
import ./main { play }
import ./permits
import ./reading { column }
import ./record
import ./seasons { SeasonDetails, add_season }
import ./sheet_calls { making_final, reopening, sheet_of }
import ./stretches { RiverIds, add_river, officer }
import ./closures

with scenarios

pub data Spring {
  rina: TestClient,
  ann: TestClient,
  ann_id: Text,
  river: RiverIds,
  season_id: Text,
}

// A season from March 1 to 10, with 100 kg. Ann loses March 1 to 6, Karim 4 to 6, Mala 4 to 8, and
// Nuru nothing. That's 14 days, so the exact shares are 42.86, 21.43 and 35.71 kg.
pub fn spring() -> Spring {
  rina = officer()
  (river, (ann, ann_id)) = (add_river(rina), enrolled(rina, "ann"))
  rina.send(Server.permits.issue(ann_id, permit([river.khal], 1, 31)))
  rina.send(
    Server.permits.issue(add_fisher(rina, "Karim"), permit([river.titas, river.gomti], 1, 31))
  )
  rina.send(Server.permits.issue(add_fisher(rina, "Mala"), permit([river.gomti], 1, 31)))
  rina.send(
    Server.permits.issue(add_fisher(rina, "Nuru"), permit([river.meghna, river.khal], 1, 31))
  )
  rina.send(Server.closures.declare(closure(river.titas, :upstream, 1, 6)))
  rina.send(Server.closures.declare(closure(river.khal, :one_stretch, 2, 3)))
  rina.send(Server.closures.declare(closure(river.gomti, :one_stretch, 4, 8)))
  Spring { season_id: add_season(rina, 1, 10, 100), rina, ann, ann_id, river }
}

pub fn Spring.sheet(self) -> Sheet { sheet_of(@rina, @season_id) }

fn Spring.kilograms(self) -> List<Int> { @sheet().rows.map(row => row.kg) }

// Waits until the season is over, and makes its shares final.
pub fn Spring.settle(self) {
  wait_past_march_10()
  @rina.send(making_final(@sheet()))
}

pub fn Spring.collecting(self, row: Int) -> calls.ExportCall<()> {
  Server.rice.mark_collected(@season_id, Seen.of(@sheet().rows[row]))
}

fn Spring.undoing(self, row: Int) -> calls.ExportCall<()> {
  Server.rice.unmark_collected(@season_id, Seen.of(@sheet().rows[row]))
}

test "an officer sees each fisher's days and rice, and they follow a new closure" with test_tabs {
  play(() => {
    Spring { rina, river, season_id, .. } = spring()
    tab = rina.open_tab("/rice/{season_id}")
    expect tab.texts(css(".stats dd")) == ["100 kg", "0 kg", "100 kg", "3 of 4", "14", "7.14 kg"]
    expect column(tab, 1) == ["ann", "Karim", "Mala", "Nuru"]
    expect column(tab, 4) == ["6", "3", "5", "0"] and column(tab, 5) == ["43", "21", "36", "0"]

    // Only March 10 is in the season, so that makes 18 days.
    rina.send(Server.closures.declare(closure(river.meghna, :upstream, 10, 20)))
    expect becomes_true(5s, () => column(tab, 4) == ["7", "4", "6", "1"])
    expect column(tab, 5) == ["39", "22", "33", "6"]
  })
}

test "shares can be made final from midnight after the season's last day, and not collected before" {
  play(() => {
    it = spring()
    finishing = making_final(it.sheet())
    wait(224h + 50m)  // That's 23:50 on March 10 in Bangladesh.
    expect it.rina.send(finishing) fails e and e.message.contains("isn't over yet")
    expect it.rina.send(it.collecting(0)) fails e
      and e.message.contains("until the shares are final")
    wait(10m)
    expect it.ann.send(finishing) fails e and e.kind is :forbidden
    it.rina.send(finishing)
    expect it.rina.send(finishing) fails e and e.message.contains("already been made final")
  })
}

test "shares that have changed since the officer saw them aren't made final" {
  play(() => {
    it = spring()
    wait_past_march_10()
    stale = making_final(it.sheet())
    signed_in("admin").send(Server.closures.declare(closure(it.river.khal, :one_stretch, 9, 9)))
    expect it.rina.send(stale) fails e and e.message.contains("The shares have changed")
  })
}

test "final shares outlast a restart, and ignore later changes until they're reopened" {
  play(() => {
    it = spring()
    it.settle()
    kill()
    start([])
    it.rina.send(Server.closures.declare(closure(it.river.meghna, :upstream, 1, 10)))
    anns_permit = copy it.rina.send(Server.permits.of_fisher(it.ann_id))[0]
    it.rina.send(Server.permits.withdraw(Seen.of(anns_permit)))
    expect it.kilograms() == [43, 21, 36, 0]

    season = it.sheet().figures.season
    more_rice = Edit.of(season.details, SeasonDetails { ..season.details, stock_kg: 200 })
    expect it.rina.send(Server.seasons.update(season.id, more_rice)) fails e
      and e.message.contains("Reopen them first")
    expect it.rina.send(Server.seasons.delete(Seen.of(season))) fails e
      and e.message.contains("Reopen them first")
    expect remove_fisher(it.rina, it.ann_id) fails e and e.message.contains("has a final share")

    taking_back = reopening(it.sheet())
    it.rina.send(taking_back)
    expect it.kilograms() == [0, 34, 33, 33]

    // A second officer who also meant to reopen them has nothing left to do.
    signed_in("admin").send(taking_back)
    expect it.rina.send(Server.record.page(none)).lines[0].officer == "rina"
  })
}

test "of two officers who hand over the same share at once, the second is told" {
  play(() => {
    it = spring()
    it.settle()
    (officers, handing_over) = ([it.rina, signed_in("admin")], it.collecting(1))
    simulate(only: [], () => {
      replies = tasks.map_index(2, i => officers[i].post_call(handing_over))
      expect replies.count(reply => reply.status() == 200) == 1
      expect replies.count(reply => reply.contains("Karim has already collected this rice")) == 1
    })
  })
}

test "if one officer reopens the shares as another hands one over, just one of them succeeds" {
  play(() => {
    it = spring()
    it.settle()
    (admin, handing_over) = (signed_in("admin"), it.collecting(1))
    taking_back = reopening(it.sheet())
    simulate(only: [], () => {
      statuses = tasks.map_index(2, i => {
        if i == 0 {
          it.rina.post_call(handing_over).status()
        } else {
          admin.post_call(taking_back).status()
        }
      })

      expect statuses.sorted() == [200, 400]
      sheet = it.sheet()
      expect sheet.figures.season.is_final == (statuses[0] == 200)
      expect (sheet.rows[1].collected_on is not none) == (statuses[0] == 200)
    })
  })
}

test "shares can't be reopened once any is collected, and an empty one can't be collected" {
  play(() => {
    it = spring()
    it.settle()
    expect it.rina.send(it.collecting(3)) fails e and e.message == "Nuru has no rice to collect."
    expect it.ann.send(it.collecting(0)) fails e and e.kind is :forbidden
    expect it.ann.send(reopening(it.sheet())) fails e and e.kind is :forbidden
    it.rina.send(it.collecting(0))
    expect it.ann.send(it.undoing(0)) fails e and e.kind is :forbidden
    expect it.rina.send(reopening(it.sheet())) fails e and e.message.contains("has been collected")
  })
}

test "an officer makes the shares final, hands them out, and downloads the list" with test_tabs {
  play(() => {
    it = spring()
    early = it.rina.open_tab("/rice/{it.season_id}")
    expect not early.is_visible("Make final")
    early.close()
    wait_past_march_10()
    tab = it.rina.open_tab("/rice")
    expect tab.is_visible("To be made final")
    tab.click("Spring")
    tab.click("Make final")
    tab.click("Make them final")
    expect tab.is_visible("These shares are final. 0 of 100 kg collected.")
      and tab.is_visible("Reopen")

    tab.click("Hand over 21 kg to Karim")
    tab.click("Hand over 36 kg to Mala")
    expect tab.is_visible("These shares are final. 57 of 100 kg collected.")
      and not tab.is_visible("Reopen")
    tab.click("Undo Mala's collection")
    tab.click("Not collected")
    tab.click("Still to collect")
    expect column(tab, 1) == ["ann", "Mala"]

    tab.click("Download")
    file = copy tab.downloads()[0]
    expect file.name == "Spring (final).csv"
    expect file.text().replace(`"`, "").lines()[1..] == [
      "1,ann,Char Bhairabi,6,43,0,43,",
      "2,Karim,Char Bhairabi,3,21,0,21,2027-03-11",
      "3,Mala,Char Bhairabi,5,36,0,36,",
      "4,Nuru,Char Bhairabi,0,0,0,0,",
    ]
  })
}

test "a handover whose reply is lost is saved once, and isn't reported as a second" with test_tabs {
  play(() => {
    it = spring()
    it.settle()
    tab = it.rina.open_tab("/rice/{it.season_id}")
    tab.set_network(:lost_reply(1))
    tab.click("Hand over 21 kg to Karim")
    wait(45s)
    expect tab.is_visible("These shares are final. 21 of 100 kg collected.")
    expect not tab.has_text(css("body"), "already collected")
  })
}

test "an Undo on a screen that's behind doesn't wipe out a later handover" with test_tabs {
  play(() => {
    (it, admin) = (spring(), signed_in("admin"))
    it.settle()
    it.rina.send(it.collecting(1))
    tab = it.rina.open_tab("/rice/{it.season_id}")
    tab.click("Undo Karim's collection")

    // While Rina is away, the admin undoes the same mistake, and Karim then really collects.
    tab.hide()
    admin.send(it.undoing(1))
    admin.send(it.collecting(1))
    tab.show()
    wait(2s)
    tab.click("Not collected")
    expect it.sheet().rows[1].collected_on is not none
  })
}

type RowWithRice = Int where 0 <= it <= 2
type Correction = hand_over_again(RowWithRice) | add_a_late_closure
type Corrections = List<Correction> where it.size <= 6

// Takes a decision back and makes another, and returns the calls that took anything back.
fn Spring.correct(self, correction: Correction, day: Int) -> List<calls.ExportCall<()>> {
  collected = [0, 1, 2].filter(row => @sheet().rows[row].collected_on is not none)
  taking_back = match correction {
    :hand_over_again(row) => collected.filter(it => it == row).map(it => @undoing(it))
    :add_a_late_closure => collected.map(row => @undoing(row)) + [reopening(@sheet())]
  }

  for call in taking_back { @rina.send(call) }
  match correction {
    :hand_over_again(row) => @rina.send(@collecting(row))
    :add_a_late_closure => {
      @rina.send(Server.closures.declare(closure(@river.meghna, :upstream, day, day)))
      @rina.send(making_final(@sheet()))
    }
  }

  taking_back
}

test "nobody takes back a handover or final shares that they haven't seen" (
  corrections: Corrections,
) {
  set_time_limit(5m)
  play(() => {
    (it, admin) = (spring(), signed_in("admin"))
    it.settle()

    // The admin presses each button that Rina did, on a screen that still shows what she saw.
    var late_presses = List<calls.ExportCall<()>>()
    for i, correction in corrections {
      late_presses.append(it.correct(correction, day: i + 1))
      before = it.sheet()
      for press in late_presses {
        status = admin.post_call(press).status()
        expect it.sheet() == before and status < 500
      }
    }
  })
}
