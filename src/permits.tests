import test_tabs { css }
import server/scenarios
import ../share/closing { closure }
import ../share/waters { permit }
import ./account { joined }
import ./closures { drawn, type_days }
import ./fishers { add_fisher, enrolled, remove_fisher }
import ./main { play }
import ./stretches { add_river, officer, remove_stretch }

with scenarios

test "an officer issues a permit, changes it and withdraws it" with test_tabs {
  play(() => {
    rina = officer()
    _ = add_river(rina)
    tab = rina.open_tab("/fishers/{add_fisher(rina, "Karim")}")
    tab.click("Issue a permit")
    type_days(tab, "2027-03-01", "2027-12-31")
    tab.click("Issue")
    expect tab.has_text(css("dialog form"), "Choose at least one stretch.")
    tab.click(css("dialog .map button", text: "Khal"))
    tab.click(css("dialog label", text: "Meghna"))
    expect drawn(tab, "chosen") == ["Meghna", "Khal"]
    tab.click("Issue")
    expect tab.texts(css(".permits div > *")) == ["Meghna and Khal", "Mar 1 – Dec 31, 2027"]

    tab.click("Change the permit for Meghna and Khal")
    tab.click(css("dialog .map button", text: "Meghna"))
    tab.type("Last day", "2028-01-31")
    tab.click("Save")
    expect tab.texts(css(".permits div > *")) == ["Khal", "Mar 1, 2027 – Jan 31, 2028"]
    tab.click("Withdraw the permit for Khal")
    tab.click("Withdraw it")
    expect tab.count(css(".permits li")) == 0
  })
}

test "a fisher can't give themselves a permit, or change or withdraw their own" {
  play(() => {
    rina = officer()
    (ids, (ann, ann_id)) = (add_river(rina), enrolled(rina, "ann"))
    (given, wanted) = (permit([ids.khal], 1, 9), permit([ids.meghna], 1, 31))
    rina.send(Server.permits.issue(ann_id, given))
    issued = copy rina.send(Server.permits.of_fisher(ann_id))[0]
    expect ann.send(Server.permits.issue(ann_id, wanted)) fails e and e.kind is :forbidden
    expect ann.send(Server.permits.update(ann_id, issued.id, Edit.of(given, wanted))) fails e
      and e.kind is :forbidden
    expect ann.send(Server.permits.withdraw(Seen.of(issued))) fails e and e.kind is :forbidden
  })
}

test "a permit's fisher and stretches have to exist, and can't then be removed" {
  play(() => {
    rina = officer()
    (ids, karim) = (add_river(rina), add_fisher(rina, "Karim"))
    expect rina.send(Server.permits.issue("gone", permit([ids.khal], 1, 9))) fails e
      and e.message == "That fisher isn't on the roll."
    expect rina.send(Server.permits.issue(karim, permit([ids.khal, "gone"], 1, 9))) fails e
      and e.message == "That stretch has been removed."
    rina.send(Server.permits.issue(karim, permit([ids.gomti, ids.khal], 1, 9)))
    expect remove_stretch(rina, ids.khal) fails e and e.message.contains("A permit names Khal")
    expect remove_fisher(rina, karim) fails e and e.message.contains("Karim has a permit")
  })
}

test "a fisher sees where they may fish, day by day" with test_tabs {
  play(() => {
    rina = officer()
    (ids, (ann, ann_id)) = (add_river(rina), enrolled(rina, "ann"))
    rina.send(Server.permits.issue(ann_id, permit([ids.khal, ids.gomti], 1, 12)))
    rina.send(Server.permits.issue(add_fisher(rina, "Karim"), permit([ids.meghna], 1, 31)))
    rina.send(Server.closures.declare(closure(ids.titas, :upstream, 2, 6)))
    rina.send(Server.closures.declare(closure(ids.gomti, :one_stretch, 4, 5)))
    rina.send(Server.closures.declare(closure(ids.meghna, :one_stretch, 1, 9)))

    tab = ann.open_tab("/")
    verdict = css(".verdict-card p")
    expect tab.texts(verdict) == ["All waters open", "Open: Khal and Gomti"]
    expect drawn(tab, "open") == ["Gomti", "Khal"] and drawn(tab, "faint") == ["Meghna", "Titas"]
    expect tab.texts(css(".permits strong")) == ["Khal and Gomti"]
    expect tab.texts(css(".fortnight [data-outlook=partly_closed] strong")) == ["2", "3", "6"]
    expect tab.texts(css(".fortnight [data-outlook=lost] strong")) == ["4", "5"]
    expect tab.texts(css(".fortnight [data-outlook=no_permit] strong")) == ["13", "14"]

    tab.click("The day after")
    expect tab.texts(verdict) == ["Some waters closed", "Open: Gomti", "Closed: Khal"]
    expect drawn(tab, "open") == ["Gomti"] and drawn(tab, "closed") == ["Khal"]
    tab.click("Mar 4, 2027: Nowhere to fish")
    expect tab.texts(verdict)
      == ["Nowhere to fish", "Closed: Khal and Gomti", "Next day to fish: Saturday, March 6, 2027"]
    tab.type("Day", "2027-03-12")
    expect tab.count(css(".permits li")) == 1
    tab.type("Day", "2027-03-13")
    expect tab.count(css(".permits li")) == 0
    expect tab.texts(verdict) == ["No permit for this day"] and drawn(tab, "faint").size == 4
    tab.click("Today")
    expect tab.is_visible("Monday, March 1, 2027")
  })
}

test "an officer sees who has nowhere to fish, and a newcomer is told how to see their own waters"
    with test_tabs {
  play(() => {
    rina = officer()
    ids = add_river(rina)
    rina.send(Server.permits.issue(add_fisher(rina, "Karim"), permit([ids.khal], 1, 9)))
    rina.send(Server.permits.issue(add_fisher(rina, "Mala"), permit([ids.khal, ids.gomti], 1, 9)))
    _ = add_fisher(rina, "Unlicensed")
    rina.send(Server.closures.declare(closure(ids.titas, :upstream, 2, 2)))

    tab = rina.open_tab("/")
    expect tab.count(css(".stranded")) == 0
    tab.click("The day after")
    expect tab.is_visible("1 fisher has nowhere to fish")
      and tab.texts(css(".stranded a")) == ["Karim"]
    tab.click("Karim")
    expect tab.is_visible("Nowhere to fish") and drawn(tab, "closed") == ["Khal"]

    newcomer = joined("bo").open_tab("/?day=2027-03-02")
    expect newcomer.has_text(css(".alert"), "ask an officer to link your account")
    expect not newcomer.received_text().contains("Karim")
  })
}
