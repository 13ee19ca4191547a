import calls { Edit }
import test_tabs { css }
import server/scenarios { becomes_true, kill, start, wait }
import ./account { signed_in }
import ../share/closing { closure }
import ./cooperative { Cooperative, Who, spring, wait_past_march_10 }
import ./fishers { remove_fisher }
import ./main { play }
import ./permits
import ./reading { column }
import ./record
import ./seasons { SeasonDetails }
import ./sheet_calls { making_final, reopening }
import ./closures

with scenarios

test "an officer sees each fisher's days and rice, and they follow a new closure" with test_tabs {
  play(() => {
    it = spring()
    tab = it.open_sheet()
    expect tab.texts(css(".stats dd")) == ["100 kg", "0 kg", "100 kg", "3 of 4", "14", "7.14 kg"]
    expect column(tab, "Name") == ["ann", "Karim", "Mala", "Nuru"]
    expect column(tab, "Days lost") == ["6", "3", "5", "0"]
      and column(tab, "Rice (kg)") == ["43", "21", "36", "0"]

    // Only March 10 is in the season, so that makes 18 days.
    it.rina.send(Server.closures.declare(closure(it.stretch_id("Meghna"), :upstream, 10, 20)))
    expect becomes_true(5s, () => column(tab, "Days lost") == ["7", "4", "6", "1"])
    expect column(tab, "Rice (kg)") == ["39", "22", "33", "6"]
  })
}

test "shares can be made final from midnight after the season's last day, and nothing is collected before" {
  play(() => {
    it = spring()
    finishing = making_final(it.sheet())
    wait(224h + 50m)  // That's 23:50 on March 10 in Bangladesh.
    expect it.rina.send(finishing) fails e and e.message.contains("isn't over yet")
    expect it.rina.send(it.collecting(:ann)) fails e
      and e.message.contains("until the shares are final")
    wait(10m)
    expect it.ann.send(finishing) fails e and e.kind is :forbidden
    it.rina.send(finishing)
    expect it.rina.send(finishing) fails e and e.message.contains("already been made final")
  })
}

test "shares that have changed since the officer saw them aren't made final" {
  play(() => {
    it = spring()
    wait_past_march_10()
    stale = making_final(it.sheet())
    signed_in("admin")
      .send(Server.closures.declare(closure(it.stretch_id("Khal"), :one_stretch, 9, 9)))
    expect it.rina.send(stale) fails e and e.message.contains("The shares have changed")
  })
}

test "final shares outlast a restart, and ignore later changes until they're reopened" {
  play(() => {
    it = spring()
    it.settle()
    kill()
    start([])
    it.rina.send(Server.closures.declare(closure(it.stretch_id("Meghna"), :upstream, 1, 10)))
    anns_permit = copy it.rina.send(Server.permits.of_fisher(it.id_of(:ann)))[0]
    it.rina.send(Server.permits.withdraw(Seen.of(anns_permit)))
    expect it.shares() == [43, 21, 36, 0]

    season = it.sheet().figures.season
    more_rice = Edit.of(season.details, SeasonDetails { ..season.details, stock_kg: 200 })
    expect it.rina.send(Server.seasons.update(season.id, more_rice)) fails e
      and e.message.contains("Reopen them first")
    expect it.rina.send(Server.seasons.delete(Seen.of(season))) fails e
      and e.message.contains("Reopen them first")
    expect remove_fisher(it.rina, it.id_of(:ann)) fails e
      and e.message.contains("has a final share")

    taking_back = reopening(it.sheet())
    it.rina.send(taking_back)
    expect it.shares() == [0, 34, 33, 33]

    // A second officer who also meant to reopen them has nothing left to do.
    signed_in("admin").send(taking_back)
    expect it.rina.send(Server.record.page(none)).lines[0].officer == "rina"
  })
}

test "shares can't be reopened once a balance is collected, and one of 0 can't be collected" {
  play(() => {
    it = spring()
    it.settle()
    expect it.rina.send(it.collecting(:nuru)) fails e
      and e.message == "Nuru has no rice to collect."
    expect it.ann.send(it.collecting(:ann)) fails e and e.kind is :forbidden
    expect it.ann.send(reopening(it.sheet())) fails e and e.kind is :forbidden
    it.rina.send(it.collecting(:ann))
    expect it.ann.send(it.undoing_collection(:ann)) fails e and e.kind is :forbidden
    expect it.rina.send(reopening(it.sheet())) fails e and e.message.contains("has been collected")
  })
}

test "an officer makes the shares final, hands out the balances, and downloads the list"
    with test_tabs {
  play(() => {
    it = spring()
    early = it.open_sheet()
    expect not early.is_visible("Make final")
    early.close()
    wait_past_march_10()
    tab = it.rina.open_tab("/rice")
    expect tab.is_visible("To be made final")
    tab.click("Spring")
    tab.click("Make final")
    tab.click("Make them final")
    expect tab.is_visible("These shares are final. 0 of 100 kg collected.")
      and tab.is_visible("Reopen")

    tab.click("Hand over 21 kg to Karim")
    tab.click("Hand over 36 kg to Mala")
    expect tab.is_visible("These shares are final. 57 of 100 kg collected.")
      and not tab.is_visible("Reopen")
    tab.click("Undo Mala's collection")
    tab.click("Not collected")
    tab.click("Still to collect")
    expect column(tab, "Name") == ["ann", "Mala"]

    tab.click("Download")
    file = copy tab.downloads()[0]
    expect file.name == "Spring (final).csv"
    expect file.text().replace(`"`, "").lines()[1..] == [
      "1,ann,Char Bhairabi,6,43,0,43,",
      "2,Karim,Char Bhairabi,3,21,0,21,2027-03-11",
      "3,Mala,Char Bhairabi,5,36,0,36,",
      "4,Nuru,Char Bhairabi,0,0,0,0,",
    ]
  })
}

test "a handover whose reply is lost is saved once, and isn't reported as a second" with test_tabs {
  play(() => {
    it = spring()
    it.settle()
    tab = it.open_sheet()
    tab.set_network(:lost_reply(1))
    tab.click("Hand over 21 kg to Karim")
    wait(45s)
    expect tab.is_visible("These shares are final. 21 of 100 kg collected.")
    expect not tab.has_text(css("body"), "already collected")
  })
}

test "an Undo on a screen that's behind doesn't wipe out a later handover" with test_tabs {
  play(() => {
    (it, admin) = (spring(), signed_in("admin"))
    it.settle()
    it.rina.send(it.collecting(:karim))
    tab = it.open_sheet()
    tab.click("Undo Karim's collection")

    // While Rina is away, the admin undoes the same mistake, and Karim then really collects.
    tab.hide()
    admin.send(it.undoing_collection(:karim))
    admin.send(it.collecting(:karim))
    tab.show()
    wait(2s)
    tab.click("Not collected")
    expect it.row(:karim).collected_on is not none
  })
}

type OneWithRice = Who where it is :ann | :karim | :mala
type Correction = hand_over_again(OneWithRice) | add_a_late_closure
type Corrections = List<Correction> where it.size <= 6

// Takes a decision back and makes another, and returns the calls that took anything back.
fn Cooperative.correct(self, correction: Correction, day: Int) -> List<calls.ExportCall<()>> {
  collected = [Who.ann, :karim, :mala].filter(who => @row(who).collected_on is not none)
  taking_back = match correction {
    :hand_over_again(who) => collected.filter(it => it == who).map(it => @undoing_collection(it))
    :add_a_late_closure => collected.map(who => @undoing_collection(who)) + [reopening(@sheet())]
  }

  for call in taking_back { @rina.send(call) }
  match correction {
    :hand_over_again(who) => @rina.send(@collecting(who))
    :add_a_late_closure => {
      @rina.send(Server.closures.declare(closure(@stretch_id("Meghna"), :upstream, day, day)))
      @make_final()
    }
  }

  taking_back
}

test "nobody takes back a handover or final shares that they haven't seen" (
  corrections: Corrections,
) {
  set_time_limit(5m)
  play(() => {
    (it, admin) = (spring(), signed_in("admin"))
    it.settle()

    // The admin presses each button that Rina did, on a screen that still shows what she saw.
    var late_presses = List<calls.ExportCall<()>>()
    for i, correction in corrections {
      late_presses.append(it.correct(correction, day: i + 1))
      before = it.sheet()
      for press in late_presses {
        status = admin.post_call(press).status()
        expect it.sheet() == before and status < 500
      }
    }
  })
}
