import calls { Edit, Seen }
import test_tabs { css }
import server/scenarios { TestClient, anonymous, becomes_true, wait }
import server/two_worlds
import ../share/calendar { in_march }
import ../share/waters { permit }
import ./account { joined }
import ./advances { Tally }
import ./cooperative {
  Cooperative, Who, ban, favoured_by_rounding, late_closure, spring, wait_days, wait_past_march_10,
}
import ./fishers { FisherDetails, add_fisher, enrolled }
import ./main { play }
import ./permits
import ./reading { amounts }
import ./rice { SheetRow }
import ./seasons { SeasonDetails, add_season }
import ./sheet_calls { making_final }

with scenarios

test "a fisher sees their estimate, the days behind it, and when to collect" with test_tabs {
  play(() => {
    it = spring()
    wait(48h)
    tab = it.ann.open_tab("/")
    tab.click("Your rice")
    expect tab.texts(css(".statement .figure")) == ["43 kg"]
    expect tab.texts(css(".days-lost")) == ["6 days lost (3 of them still to come)"]
    expect tab.texts(css("mark")) == ["1", "2", "3", "4", "5", "6"]
    expect tab.texts(css("mark.to-come")) == ["4", "5", "6"]
    expect tab.texts(css(".month > *"))[..9]
      == ["Sun", "Mon", "Tue", "Wed", "Thu", "Fri", "Sat", "", "1"]
    expect tab.has_text(css(".status"), "An estimate")
    expect not tab.received_text().contains("Karim")
    tab.close()

    it.settle()
    later = it.ann.open_tab("/my-rice")
    expect later.is_visible("Ready to collect")
      and later.texts(css(".days-lost")) == ["6 days lost"]
    it.rina.send(it.collecting(:ann))
    expect becomes_true(5s, () => later.is_visible("Collected on Mar 13, 2027"))
  })
}

test "an officer sees a fisher's seasons, latest first, and a newcomer sees none" with test_tabs {
  play(() => {
    it = spring()
    _ = add_season(it.rina, 11, 20, 50)
    tab = it.open_page_of(:mala)
    expect tab.texts(css(".statement .figure")) == ["0 kg", "36 kg"]
    expect tab.texts(css("mark")) == ["4", "5", "6", "7", "8"]

    expect it.ann.send(Server.statements.of_fisher(it.id_of(:mala))) fails e
      and e.kind is :forbidden
    expect it.ann.send(Server.rice.sheet(it.season_id)) fails e and e.kind is :forbidden
    expect joined("bo").send(Server.statements.mine()).is_empty()
  })
}

test "a fisher who was enrolled after the shares were final isn't told that there was no rice"
    with test_tabs {
  play(() => {
    it = spring()
    it.settle()
    tab = enrolled(it.rina, "bo").0.open_tab("/my-rice")
    expect not tab.is_visible("The officers haven't announced any relief rice yet.")

    // That's what the officers' sheet says of them.
    expect tab.texts(css(".statement h2, .statement .figure")) == ["Spring", "0 kg"]
    expect not tab.is_visible("Ready to collect")
  })
}

test "each fisher is given their own share, wherever they are on the roll" {
  play(() => {
    it = spring()
    (bo, bo_id) = enrolled(it.rina, "bo")
    it.rina.send(Server.permits.issue(bo_id, permit([it.stretch_id("Khal")], 5, 31)))

    // Bo's two days make 16 in all, so the exact shares are 37.5 kg for Ann and 12.5 for Bo.
    expect it.ann.send(Server.statements.mine())[0].kg == 38
    expect bo.send(Server.statements.mine())[0].kg == 12
  })
}

test "an account that's unlinked no longer sees the fisher's rice or permits" {
  play(() => {
    it = spring()
    was = it.rina.send(Server.fishers.one(it.id_of(:ann))).details
    _ = it.rina.send(
      Server.fishers.update(it.id_of(:ann), Edit.of(was, FisherDetails { ..was, account_id: none }))
    )

    expect it.ann.send(Server.statements.mine()).is_empty()
      and it.ann.send(Server.permits.mine()) is none
  })
}

test "a fisher sees their own advances, balance and what they may have now, in both languages"
    with test_tabs {
  play(() => {
    it = ban(1.5)
    it.give(:ann, 4)
    sent = it.ann.post_call(Server.statements.mine()).body
    it.give(:bo, 7)
    expect it.ann.post_call(Server.statements.mine()).body == sent

    tab = it.ann.open_tab("/my-rice")
    expect amounts(tab)
      == ["33 kg", "Advance on Mar 5, 2027", "4 kg", "Balance", "29 kg", "May have now", "3 kg"]
    expect amounts(it.open_page_of(:ann)) == amounts(tab) and tab.count(css(".short")) == 0
    tab.click("বাংলা (Bangla)")
    expect tab.texts(css(".amounts dd")) == ["৪ কেজি", "২৯ কেজি", "৩ কেজি"]
    expect tab.has_text(css(".amounts"), "তারিখের অগ্রিম")
    expect tab.texts(css(".due dt")) == ["বাকি পাওনা", "এখন নিতে পারেন"]

    for call in [it.giving(:ann, "1"), it.undoing_advance(:ann, 0)] {
      expect it.ann.send(call) fails e and e.kind is :forbidden
    }

    expect it.ann.send(it.changing(10)) fails e and e.kind is :forbidden
    expect it.ann.send(Server.advances.history(it.season_id, it.id_of(:bo))) fails e
      and e.kind is :forbidden
  })
}

test "what a fisher may have grows each day, and their balance is shown until it's collected"
    with test_tabs {
  play(() => {
    var it = ban(1.5)
    it.give(:ann, 4)
    wait_days(7)
    it.give(:ann, 8)
    early = it.ann.open_tab("/my-rice")
    expect early.texts(css(".due dd")) == ["21 kg", "3 kg"]
    early.close()

    it.wait_until_april()
    it.make_final()
    tab = it.ann.open_tab("/my-rice", browser: "phone")
    had: List<Text> = ["33 kg", "Advance on Mar 5, 2027", "4 kg", "Advance on Mar 12, 2027", "8 kg"]
    expect amounts(tab) == had + ["Balance", "21 kg"] and tab.is_visible("Ready to collect")
    it.rina.send(it.collecting(:ann))
    expect becomes_true(5s, () => amounts(tab) == had)
  })
}

test "a fisher who is short is told by how much and why" with test_tabs {
  (bo_takes, bo_short, chitra_short) = each((20, 6, 10), (30, 3, 13))
  play(() => {
    it = late_closure(bo_takes)
    expect it.open_page_of(:ann).count(css(".short")) == 0
    for (who, kg) in [(Who.bo, bo_short), (Who.chitra, chitra_short)] {
      expect it.open_page_of(who).texts(css(".short")) == [
        "The advances and balance come to {kg} kg less than the share. Others were advanced more than their shares turned out to be, and rice is never asked back.",
      ]
    }
  })
}

test "a final balance is ready to collect just when it's above 0, whatever the share"
    with test_tabs {
  play(() => {
    var it = favoured_by_rounding()
    it.wait_until_april()
    it.make_final()
    expect it.open_page_of(:chitra).is_visible("Ready to collect")
      and not it.open_page_of(:dipa).is_visible("Ready to collect")

    // Ann is still told once she has collected.
    it.rina.send(it.collecting(:ann))
    tab = it.ann.open_tab("/my-rice?lang=bn")
    expect tab.has_text(css(".short"), "ভাগের চেয়ে ২ কেজি কম")
  })
}

// Each of these plays a scene twice, changing only a secret, and fails if any call that an
// outsider can make is then answered differently. Ann is a fisher, and Bo has joined but isn't on
// the roll.

test "a fisher can't tell which of the others lost the days and gets the rice" {
  set_time_limit(5m)
  two_worlds.run(play, worlds => {
    (it, bo) = (spring(), joined("bo"))
    (one, other) = (add_fisher(it.rina, "Jamal"), add_fisher(it.rina, "Shefali"))
    _ = worlds.secretly_either(
      owner: it.rina,
      outsiders: [it.ann, bo, anonymous()],
      () => it.rina.post_call(Server.permits.issue(one, permit([it.stretch_id("Gomti")], 1, 31))),
      () => it.rina.post_call(Server.permits.issue(other, permit([it.stretch_id("Gomti")], 1, 31))),
    )
    guess_at_secrets(it, [it.ann, bo])
  })
}

// With 101 kg, Karim gets one more, and Ann still gets 43.
test "a fisher can't tell the stock, or another's final share" {
  set_time_limit(5m)
  two_worlds.run(play, worlds => {
    (it, bo) = (spring(), joined("bo"))
    was = copy it.rina.send(Server.seasons.list())[0].details
    _ = worlds.secretly(owner: it.rina, outsiders: [it.ann, bo, anonymous()], () => {
      more = Edit.of(was, SeasonDetails { ..was, stock_kg: 101 })
      it.rina.post_call(Server.seasons.update(it.season_id, more))
    })

    it.settle()
    it.rina.send(it.collecting(:karim))
    guess_at_secrets(it, [it.ann, bo])
  })
}

test "a fisher can't tell whether another has collected their rice" {
  set_time_limit(5m)
  two_worlds.run(play, worlds => {
    (it, bo) = (spring(), joined("bo"))
    it.settle()
    handing_over = it.collecting(:karim)
    _ = worlds.secretly(
      owner: it.rina,
      outsiders: [it.ann, bo, anonymous()],
      () => it.rina.post_call(handing_over),
    )
    guess_at_secrets(it, [it.ann, bo])
  })
}

test "a fisher can't tell whether another has had an advance" {
  set_time_limit(5m)
  two_worlds.run(play, worlds => {
    (it, bo) = (spring(), joined("bo"))
    _ = it.rina.send(it.changing(2))
    wait_days(4)
    (anns, karims) = (no_advances_yet(it, it.id_of(:ann)), no_advances_yet(it, it.id_of(:karim)))
    it.rina.send(Server.advances.give(anns, "1", :today))
    _ = worlds.secretly(
      owner: it.rina,
      outsiders: [it.ann, bo, anonymous()],
      () => it.rina.post_call(Server.advances.give(karims, "4", :today)),
    )
    guess_at_secrets(it, [it.ann, bo])
  })
}

fn no_advances_yet(it: Cooperative, fisher_id: Str) -> Seen<Tally> {
  Seen.of(Tally { season_id: it.season_id, fisher_id, changes: 0 })
}

test "a fisher can't tell who else is on the roll" {
  set_time_limit(5m)
  two_worlds.run(play, worlds => {
    (it, bo) = (spring(), joined("bo"))
    jamal = FisherDetails { name: "Jamal", village: "Harina", account_id: none }
    _ = worlds.secretly(
      owner: it.rina,
      outsiders: [it.ann, bo, anonymous()],
      () => it.rina.post_call(Server.fishers.add(jamal)),
    )
    guess_at_secrets(it, [it.ann, bo])
  })
}

type OfficeWork = issuing_a_permit | adding_a_season | making_shares_final

test "someone who isn't on the roll can't tell that anyone has a permit or rice" {
  set_time_limit(5m)
  work = each(OfficeWork.issuing_a_permit, :adding_a_season, :making_shares_final)
  two_worlds.run(play, worlds => {
    (it, bo) = (spring(), joined("bo"))
    wait_past_march_10()

    // If the secret were the first change after that wait, the two worlds would go on to draw
    // different random session tokens.
    _ = add_fisher(it.rina, "Jamal")
    sheet = it.sheet()
    summer = SeasonDetails { name: "Summer", days: in_march(11, 20), stock_kg: 50 }
    _ = worlds.secretly(owner: it.rina, outsiders: [bo, anonymous()], () => match work {
      :issuing_a_permit => it.rina.post_call(
        Server.permits.issue(it.id_of(:ann), permit([it.stretch_id("Meghna")], 1, 31))
      )
      :adding_a_season => it.rina.post_call(Server.seasons.add(summer))
      :making_shares_final => it.rina.post_call(making_final(sheet))
    })

    guess_at_secrets(it, [bo])
  })
}

// two_worlds can't make up these calls, which have to quote what's saved. Each is a right guess at
// Karim's share or at the stock, so a refusal that confirmed a guess would show.
fn guess_at_secrets(it: Cooperative, outsiders: [TestClient]) {
  karim = it.rina.send(Server.fishers.list())[1]
  row = Seen.of(SheetRow {
    fisher_id: karim.id,
    number: 2,
    name: "Karim",
    village: karim.details.village,
    days_lost: 3,
    kg: 21,
    advanced_kg: 0,
    balance_kg: 21,
    may_have_kg: 0,
    collected_on: none,
    collection_id: none,
    advance_changes: 0,
  })

  season = SeasonDetails { name: "Spring", days: in_march(1, 10), stock_kg: 100 }
  for outsider in outsiders {
    replies = [
      outsider.post_call(Server.rice.mark_collected(it.season_id, row)),
      outsider.post_call(Server.rice.unmark_collected(it.season_id, row)),
      outsider.post_call(Server.advances.history(it.season_id, karim.id)),
      outsider.post_call(Server.advances.give(no_advances_yet(it, karim.id), "1", :today)),
      outsider.post_call(Server.advances.undo(no_advances_yet(it, karim.id), 1)),
      outsider.post_call(Server.seasons.update(it.season_id, Edit.of(season, season))),
    ]

    expect replies.all(reply => reply.status() == 403)
  }
}

test "a fisher reads their waters and rice in Bangla, and switches back" with test_tabs {
  play(() => {
    tab = spring().ann.open_tab("/?day=2027-03-07")
    tab.click("বাংলা (Bangla)")
    expect tab.texts(css(".verdict-card p")) == ["সব এলাকা খোলা", "খোলা: Khal"]
    tab.click("আপনার চাল")
    expect tab.texts(css(".statement .figure")) == ["৪৩ কেজি"]
    tab.click("English")
    expect tab.texts(css(".statement .figure")) == ["43 kg"]
  })
}
