import calls { Edit, Seen }
import test_tabs { css }
import server/scenarios
import ../share/calendar { in_march }
import ../share/closing { Closure }
import ../share/waters { permit }
import ./account { signed_in }
import ./closures
import ./fishers { add_fisher }
import ./main { play }
import ./permits
import ./rice { spring }
import ./stretches { officer }

with scenarios

test "the record says who changed what, and from what, and only officers read it" with test_tabs {
  play(() => {
    it = spring()
    notice = copy it.rina.send(Server.closures.list())[0]
    shorter = Edit.of(notice.closure, Closure { ..notice.closure, days: in_march(1, 5) })
    _ = signed_in("admin").send(Server.closures.update(notice.id, shorter))
    it.rina.send(
      Server.permits.withdraw(Seen.of(it.rina.send(Server.permits.of_fisher(it.ann_id))[0]))
    )
    it.settle()
    it.rina.send(it.collecting(1))

    tab = it.rina.open_tab("/record")
    expect tab.texts(css(".record li:nth-child(-n+4) .lines > :not(small)")) == [
      "Handed 29 kg to Karim",
      "Spring",
      "Made the shares final",
      "Spring",
      "Withdrew a permit of ann's",
      "Khal, 1 Mar 2027 to 31 Mar 2027",
      "Changed a closure",
      "Titas and everything upstream, 1 Mar 2027 to 6 Mar 2027: Hilsa spawning",
      "Titas and everything upstream, 1 Mar 2027 to 5 Mar 2027: Hilsa spawning",
    ]

    expect tab.has_text(css(".record li:nth-child(4) small"), "Admin · Mar 1, 2027")
    expect it.ann.send(Server.record.page(none)) fails e and e.kind is :forbidden
  })
}

test "the second page starts where the first one ends" {
  play(() => {
    rina = officer()
    for number in 1..=52 { _ = add_fisher(rina, "Fisher {number}") }
    first = rina.send(Server.record.page(none))
    expect first.lines.size == 50 and first.lines[49].is_now.starts_with("Fisher 3,")
    second = rina.send(Server.record.page(first.next))
    expect second.lines.size == 2 and second.lines[0].is_now.starts_with("Fisher 2,")
  })
}

test "the record tells a handover to one Karim from a handover to another" {
  play(() => {
    it = spring()
    same_waters = permit([it.river.titas, it.river.gomti], 1, 31)
    it.rina.send(Server.permits.issue(add_fisher(it.rina, "Karim"), same_waters))
    it.settle()
    it.rina.send(it.collecting(1))
    it.rina.send(it.collecting(4))
    lines = it.rina.send(Server.record.page(none)).lines
    expect (lines[0].what, lines[0].is_now) != (lines[1].what, lines[1].is_now)
  })
}
