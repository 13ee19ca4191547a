import calls { Edit, Seen }
import test_tabs { css }
import server/scenarios { TestClient, anonymous, becomes_true, wait }
import server/two_worlds
import ../share/calendar { in_march }
import ../share/waters { permit }
import ./account { joined }
import ./fishers { FisherDetails, add_fisher, enrolled }
import ./main { play }
import ./permits
import ./rice { SheetRow, Spring, spring }
import ./seasons { SeasonDetails, add_season }

with scenarios

test "a fisher sees their estimate, the days behind it, and when to collect" with test_tabs {
  play(() => {
    it = spring()
    wait(48h)
    tab = it.ann.open_tab("/")
    tab.click("Your rice")
    expect tab.texts(css(".statement .figure")) == ["43 kg"]
    expect tab.texts(css(".days-lost")) == ["6 days lost (3 of them still to come)"]
    expect tab.texts(css("mark")) == ["1", "2", "3", "4", "5", "6"]
    expect tab.texts(css("mark.to-come")) == ["4", "5", "6"]
    expect tab.texts(css(".month > *"))[..9]
      == ["Sun", "Mon", "Tue", "Wed", "Thu", "Fri", "Sat", "", "1"]
    expect tab.has_text(css(".status"), "An estimate")
    expect not tab.received_text().contains("Karim")
    tab.close()

    it.settle()
    later = it.ann.open_tab("/my-rice")
    expect later.is_visible("Ready to collect")
      and later.texts(css(".days-lost")) == ["6 days lost"]
    it.rina.send(it.collecting(0))
    expect becomes_true(5s, () => later.is_visible("Collected on Mar 13, 2027"))
  })
}

test "an officer sees a fisher's seasons, latest first, and a newcomer sees none" with test_tabs {
  play(() => {
    it = spring()
    _ = add_season(it.rina, 11, 20, 50)
    mala = copy it.rina.send(Server.fishers.list())[2].id
    tab = it.rina.open_tab("/fishers/{mala}")
    expect tab.texts(css(".statement .figure")) == ["0 kg", "36 kg"]
    expect tab.texts(css("mark")) == ["4", "5", "6", "7", "8"]

    expect it.ann.send(Server.statements.of_fisher(mala)) fails e and e.kind is :forbidden
    expect it.ann.send(Server.rice.sheet(it.season_id)) fails e and e.kind is :forbidden
    expect joined("bo").send(Server.statements.mine()).is_empty()
  })
}

test "a fisher who was enrolled after the shares were final isn't told that there was no rice"
    with test_tabs {
  play(() => {
    it = spring()
    it.settle()
    tab = enrolled(it.rina, "bo").0.open_tab("/my-rice")
    expect not tab.is_visible("The officers haven't announced any relief rice yet.")

    // That's what the officers' sheet says of them.
    expect tab.texts(css(".statement h2, .statement .figure")) == ["Spring", "0 kg"]
    expect not tab.is_visible("Ready to collect")
  })
}

test "each fisher is given their own share, wherever they are on the roll" {
  play(() => {
    it = spring()
    (bo, bo_id) = enrolled(it.rina, "bo")
    it.rina.send(Server.permits.issue(bo_id, permit([it.river.khal], 5, 31)))

    // Bo's two days make 16 in all, so the exact shares are 37.5 kg for Ann and 12.5 for Bo.
    expect it.ann.send(Server.statements.mine())[0].kg == 38
    expect bo.send(Server.statements.mine())[0].kg == 12
  })
}

test "an account that's unlinked no longer sees the fisher's rice or permits" {
  play(() => {
    it = spring()
    was = it.rina.send(Server.fishers.one(it.ann_id)).details
    _ = it.rina.send(Server.fishers.update(it.ann_id, Edit.of(was, FisherDetails {
      ..was,
      account_id: none,
    })))

    expect it.ann.send(Server.statements.mine()).is_empty()
      and it.ann.send(Server.permits.mine()) is none
  })
}

// Each of these plays a scene twice, changing only a secret, and fails if any call that an
// outsider can make is then answered differently. Ann is a fisher, and Bo has joined but isn't on
// the roll.

test "a fisher can't tell which of the others lost the days and gets the rice" {
  set_time_limit(5m)
  two_worlds.run(play, worlds => {
    (it, bo) = (spring(), joined("bo"))
    (one, other) = (add_fisher(it.rina, "Jamal"), add_fisher(it.rina, "Shefali"))
    _ = worlds.secretly_either(
      owner: it.rina,
      outsiders: [it.ann, bo, anonymous()],
      () => it.rina.post_call(Server.permits.issue(one, permit([it.river.gomti], 1, 31))),
      () => it.rina.post_call(Server.permits.issue(other, permit([it.river.gomti], 1, 31))),
    )
    guess_at_secrets(it, [it.ann, bo])
  })
}

// With 101 kg, Karim gets one more, and Ann still gets 43.
test "a fisher can't tell the stock, or another's final share" {
  set_time_limit(5m)
  two_worlds.run(play, worlds => {
    (it, bo) = (spring(), joined("bo"))
    was = copy it.rina.send(Server.seasons.list())[0].details
    _ = worlds.secretly(owner: it.rina, outsiders: [it.ann, bo, anonymous()], () => {
      more = Edit.of(was, SeasonDetails { ..was, stock_kg: 101 })
      it.rina.post_call(Server.seasons.update(it.season_id, more))
    })

    it.settle()
    it.rina.send(it.collecting(1))
    guess_at_secrets(it, [it.ann, bo])
  })
}

test "a fisher can't tell whether another has collected their rice" {
  set_time_limit(5m)
  two_worlds.run(play, worlds => {
    (it, bo) = (spring(), joined("bo"))
    it.settle()
    handing_over = it.collecting(1)
    _ = worlds.secretly(
      owner: it.rina,
      outsiders: [it.ann, bo, anonymous()],
      () => it.rina.post_call(handing_over),
    )
    guess_at_secrets(it, [it.ann, bo])
  })
}

test "a fisher can't tell who else is on the roll" {
  set_time_limit(5m)
  two_worlds.run(play, worlds => {
    (it, bo) = (spring(), joined("bo"))
    jamal = FisherDetails { name: "Jamal", village: "Harina", account_id: none }
    _ = worlds.secretly(
      owner: it.rina,
      outsiders: [it.ann, bo, anonymous()],
      () => it.rina.post_call(Server.fishers.add(jamal)),
    )
    guess_at_secrets(it, [it.ann, bo])
  })
}

type OfficeWork = issuing_a_permit | adding_a_season | making_shares_final

test "someone who isn't on the roll can't tell that anyone has a permit or rice" {
  set_time_limit(5m)
  work = each(OfficeWork.issuing_a_permit, :adding_a_season, :making_shares_final)
  two_worlds.run(play, worlds => {
    (it, bo) = (spring(), joined("bo"))
    wait(240h)

    // If the secret were the first change after that wait, the two worlds would go on to draw
    // different random session tokens.
    _ = add_fisher(it.rina, "Jamal")
    figures = it.rina.send(Server.rice.sheet(it.season_id)).figures
    summer = SeasonDetails { name: "Summer", days: in_march(11, 20), stock_kg: 50 }
    _ = worlds.secretly(owner: it.rina, outsiders: [bo, anonymous()], () => match work {
      :issuing_a_permit =>
        it.rina.post_call(Server.permits.issue(it.ann_id, permit([it.river.meghna], 1, 31)))
      :adding_a_season => it.rina.post_call(Server.seasons.add(summer))
      :making_shares_final => it.rina.post_call(Server.rice.make_final(Seen.of(figures)))
    })

    guess_at_secrets(it, [bo])
  })
}

// two_worlds can't make up these calls, which have to quote what's saved. Each is a right guess at
// Karim's share or at the stock, so a refusal that confirmed a guess would show.
fn guess_at_secrets(it: Spring, outsiders: [TestClient]) {
  karim = it.rina.send(Server.fishers.list())[1]
  row = Seen.of(SheetRow {
    fisher_id: karim.id,
    number: 2,
    name: "Karim",
    village: karim.details.village,
    days_lost: 3,
    kg: 21,
    advanced_kg: 0,
    balance_kg: 21,
    may_have_kg: 0,
    collected_on: none,
    collection_id: none,
    advance_changes: 0,
  })

  season = SeasonDetails { name: "Spring", days: in_march(1, 10), stock_kg: 100 }
  for outsider in outsiders {
    replies = [
      outsider.post_call(Server.rice.mark_collected(it.season_id, row)),
      outsider.post_call(Server.rice.unmark_collected(it.season_id, row)),
      outsider.post_call(Server.seasons.update(it.season_id, Edit.of(season, season))),
    ]

    expect replies.all(reply => reply.status() == 403)
  }
}

test "a fisher reads their waters and rice in Bangla, and switches back" with test_tabs {
  play(() => {
    tab = spring().ann.open_tab("/?day=2027-03-07")
    tab.click("বাংলা (Bangla)")
    expect tab.texts(css(".verdict-card p")) == ["সব এলাকা খোলা", "খোলা: Khal"]
    tab.click("আপনার চাল")
    expect tab.texts(css(".statement .figure")) == ["৪৩ কেজি"]
    tab.click("English")
    expect tab.texts(css(".statement .figure")) == ["43 kg"]
  })
}
