import test_tabs { css }
import server/scenarios
import ../share/waters { permit }
import ./closures { drawn, type_days }
import ./fishers { add_fisher, enrolled, remove_fisher }
import ./main { play }
import ./stretches { add_river, officer, remove_stretch }

with scenarios

test "an officer issues a permit, changes it and withdraws it" with test_tabs {
  play(() => {
    rina = officer()
    _ = add_river(rina)
    tab = rina.open_tab("/fishers/{add_fisher(rina, "Karim")}")
    tab.click("Issue a permit")
    type_days(tab, "2027-03-01", "2027-12-31")
    tab.click("Issue")
    expect tab.has_text(css("dialog form"), "Choose at least one stretch.")
    tab.click(css("dialog .map button", text: "Khal"))
    tab.click(css("dialog label", text: "Meghna"))
    expect drawn(tab, "chosen") == ["Meghna", "Khal"]
    tab.click("Issue")
    expect tab.texts(css(".permits div > *")) == ["Meghna and Khal", "Mar 1 – Dec 31, 2027"]

    tab.click("Change the permit for Meghna and Khal")
    tab.click(css("dialog .map button", text: "Meghna"))
    tab.type("Last day", "2028-01-31")
    tab.click("Save")
    expect tab.texts(css(".permits div > *")) == ["Khal", "Mar 1, 2027 – Jan 31, 2028"]
    tab.click("Withdraw the permit for Khal")
    tab.click("Withdraw it")
    expect tab.count(css(".permits li")) == 0
  })
}

test "a fisher can't give themselves a permit, or change or withdraw their own" {
  play(() => {
    rina = officer()
    (ids, (ann, ann_id)) = (add_river(rina), enrolled(rina, "ann"))
    (given, wanted) = (permit([ids.khal], 1, 9), permit([ids.meghna], 1, 31))
    rina.send(Server.permits.issue(ann_id, given))
    issued = copy rina.send(Server.permits.of_fisher(ann_id))[0]
    expect ann.send(Server.permits.issue(ann_id, wanted)) fails e and e.kind is :forbidden
    expect ann.send(Server.permits.update(ann_id, issued.id, Edit.of(given, wanted))) fails e
      and e.kind is :forbidden
    expect ann.send(Server.permits.withdraw(Seen.of(issued))) fails e and e.kind is :forbidden
  })
}

test "a permit's fisher and stretches have to exist, and can't then be removed" {
  play(() => {
    rina = officer()
    (ids, karim) = (add_river(rina), add_fisher(rina, "Karim"))
    expect rina.send(Server.permits.issue("gone", permit([ids.khal], 1, 9))) fails e
      and e.message == "That fisher isn't on the roll."
    expect rina.send(Server.permits.issue(karim, permit([ids.khal, "gone"], 1, 9))) fails e
      and e.message == "That stretch has been removed."
    rina.send(Server.permits.issue(karim, permit([ids.gomti, ids.khal], 1, 9)))
    expect remove_stretch(rina, ids.khal) fails e and e.message.contains("A permit names Khal")
    expect remove_fisher(rina, karim) fails e and e.message.contains("Karim has a permit")
  })
}
