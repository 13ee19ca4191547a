import test_tabs { css }
import server/scenarios
import ./account { signed_in }
import ./closures { drawn }
import ./main { play }
import ./stretches { officer }

test "only an admin loads the sample, and only on an empty board" with scenarios, test_tabs {
  play(() => {
    rina = officer()
    expect not rina.open_tab("/").is_visible("Load a sample cooperative")
    expect rina.send(Server.sample.load()) fails e and e.kind is :forbidden

    admin = signed_in("admin")
    tab = admin.open_tab("/")
    tab.click("Load a sample cooperative")
    tab.click("Load it")
    expect drawn(tab, "closed") == ["Dakatia", "Upper Meghna", "Kalni", "Titas"]
    expect tab.texts(css(".stranded a")) == ["Nitai Barman", "Shefali Das", "Subal Rajbangshi"]
    expect admin.send(Server.seasons.list())
        .map(it => "{it.details.name} {it.details.advance_rate}")
      == ["Breeding season 2.0", "Hilsa season 0.0"]
    expect admin.send(Server.sample.load()) fails e and e.message.contains("can only be loaded")
  })
}
