import test_tabs { css }
import server/scenarios
import ./account { signed_in }
import ./closures { drawn }
import ./main { play }
import ./reading { column, totals }
import ./stretches { officer }

test "only an admin loads the sample, and only on an empty board" with scenarios, test_tabs {
  play(() => {
    rina = officer()
    expect not rina.open_tab("/").is_visible("Load a sample cooperative")
    expect rina.send(Server.sample.load()) fails e and e.kind is :forbidden

    admin = signed_in("admin")
    tab = admin.open_tab("/")
    tab.click("Load a sample cooperative")
    tab.click("Load it")
    expect drawn(tab, "closed") == ["Dakatia", "Upper Meghna", "Kalni", "Titas"]
    expect tab.texts(css(".stranded a")) == ["Nitai Barman", "Shefali Das", "Subal Rajbangshi"]
    expect admin.send(Server.seasons.list())
        .map(it => "{it.details.name} {it.details.advance_rate}")
      == ["Breeding season 2.0", "Hilsa season 0.0"]
    expect admin.send(Server.sample.load()) fails e and e.message.contains("can only be loaded")
  })
}

// README.md takes a newcomer through these steps.
test "the sample leads to a balance that's handed over" with scenarios, test_tabs {
  play(() => {
    tab = signed_in("admin").open_tab("/")
    tab.click("Load a sample cooperative")
    tab.click("Load it")
    tab.click("Rice")
    tab.click("Hilsa season")
    expect tab.texts(css(".stats dd"))[..5] == ["300 kg", "0 kg", "300 kg", "12 of 12", "278"]
    names = column(tab, "Name")
    expect names[4] == "Jamal Bepari"
      and names[9..] == ["Habib Sardar", "Parul Akter", "Gopal Malo"]
    expect column(tab, "Days lost")
      == ["22", "22", "22", "22", "36", "22", "22", "22", "22", "22", "22", "22"]
    expect column(tab, "Rice (kg)")
      == ["24", "24", "24", "24", "39", "24", "24", "24", "24", "23", "23", "23"]

    tab.click("Make final")
    tab.click("Make them final")
    tab.click("Hand over 39 kg to Jamal Bepari")
    expect totals(tab) == ["39 kg", "261 kg"]
  })
}
