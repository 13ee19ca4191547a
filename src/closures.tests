import test_tabs { BrowserTab, css }
import server/scenarios { TestClient, anonymous, becomes_true, kill, start, wait }
import ../share/calendar { in_march }
import ../share/closing { closure }
import ./account { joined, signed_in }
import ./main { play }
import ./stretches { add_river, officer, remove_stretch }

with scenarios

fn only_notice(reader: TestClient) -> Notice {
  notices = reader.send(Server.closures.list())
  expect notices.size == 1
  copy notices[0]
}

test "only officers declare, change or withdraw a closure" {
  play(() => {
    rina = officer()
    ban = closure(add_river(rina).titas, :upstream, 1, 9)
    rina.send(Server.closures.declare(ban))
    notice = only_notice(rina)
    shorter = Edit.of(ban, Closure { ..ban, days: in_march(1, 2) })
    for (caller, kind) in [
      (joined("ann"), calls.CallErrorKind.forbidden),
      (anonymous(), calls.CallErrorKind.signed_out),
    ] {
      expect caller.send(Server.closures.declare(ban)) fails e and e.kind == kind
      expect caller.send(Server.closures.update(notice.id, shorter)) fails e and e.kind == kind
      expect caller.send(Server.closures.withdraw(Seen.of(notice))) fails e and e.kind == kind
    }

    expect only_notice(rina) == notice
  })
}

test "a closure is declared once, even if it's sent again after the server is killed" {
  play(() => {
    rina = officer()
    ban = closure(add_river(rina).titas, :upstream, 1, 9)
    same_call = rina.with_header("idempotency-key", "ban")
    same_call.send(Server.closures.declare(ban))
    kill()
    start([])
    same_call.send(Server.closures.declare(ban))
    expect only_notice(rina).closure == ban
  })
}

test "an officer whose screen is behind doesn't undo another's change" {
  play(() => {
    (rina, admin) = (officer(), signed_in("admin"))
    ban = closure(add_river(rina).titas, :upstream, 1, 9)
    rina.send(Server.closures.declare(ban))
    stale = only_notice(rina)
    longer = Edit.of(ban, Closure { ..ban, days: in_march(1, 20) })
    _ = admin.send(Server.closures.update(stale.id, longer))

    reworded = Server.closures.update(stale.id, Edit.of(ban, Closure { ..ban, reason: "Floods" }))
    expect rina.send(reworded) fails e and e.code == "changed_elsewhere"
    expect rina.send(Server.closures.withdraw(Seen.of(stale))) fails e
      and e.code == "changed_elsewhere"
    admin.send(Server.closures.withdraw(Seen.of(only_notice(admin))))
    expect rina.send(reworded) fails e and e.message == "That closure has been withdrawn."
  })
}

test "a closure's stretch has to exist, and can't then be removed" {
  play(() => {
    rina = officer()
    ids = add_river(rina)
    remove_stretch(rina, ids.gomti)
    expect rina.send(Server.closures.declare(closure(ids.gomti, :upstream, 1, 9))) fails e
      and e.message == "That stretch has been removed."
    rina.send(Server.closures.declare(closure(ids.khal, :upstream, 1, 9)))
    expect remove_stretch(rina, ids.khal) fails e and e.message.contains("A closure names Khal")
  })
}

// ## Through the page

// The names that the diagram draws in this tone.
pub fn drawn(tab: BrowserTab, tone: Str) -> List<Text> {
  names = tab.texts(css(".map li[data-tone={tone}]"))
  expect tab.count(css(".map g[data-tone={tone}]")) == names.size
  names
}

pub fn type_days(tab: BrowserTab, first: Str, last: Str) {
  tab.type("First day", first)
  tab.type("Last day", last)
}

test "an officer sees what a closure covers, declares it, ends it early and withdraws it"
    with test_tabs {
  play(() => {
    rina = officer()
    _ = add_river(rina)
    tab = rina.open_tab("/closures")
    expect tab.is_visible("No closures have been declared.")
    tab.click("Declare a closure")
    tab.click(css(".map button", text: "Titas"))
    expect drawn(tab, "closed") == ["Titas"]
    tab.click("This stretch and everything upstream")
    expect drawn(tab, "closed") == ["Titas", "Khal"]
    tab.type("Reason", "Spawning")
    type_days(tab, "2027-03-01", "2027-03-22")
    tab.click("Declare")
    expect tab.texts(css(".closure > *")) == [
      "Titas and everything upstream",
      "Spawning",
      "Mar 1 – Mar 22, 2027 · 22 days",
      "Titas and Khal",
    ]

    expect tab.count(css(".sketch [data-tone=closed]")) == 2

    tab.click("Change Spawning")
    tab.type("Last day", "2027-03-01")
    tab.click("Save")
    expect tab.is_visible("Mar 1, 2027 · 1 day")
    tab.click("Withdraw Spawning")
    tab.click("Withdraw it")
    expect tab.is_visible("No closures have been declared.")
  })
}

test "dates that are backward or in a mistyped year are explained" with test_tabs {
  play(() => {
    rina = officer()
    _ = add_river(rina)
    tab = rina.open_tab("/closures/new")
    tab.type("Stretch", "Titas")
    tab.type("Reason", "Spawning")
    type_days(tab, "2027-03-09", "2027-03-08")
    tab.click("Declare")
    expect tab.has_text(css("form"), "The last day can't be before the first.")
    type_days(tab, "0027-03-01", "2027-03-08")
    tab.click("Declare")
    expect tab.has_text(css("form"), "Enter the year in full.")
    type_days(tab, "2027-03-01", "2207-03-08")
    tab.click("Declare")
    expect tab.has_text(css("form"), "Check the years.")
    expect rina.send(Server.closures.list()).is_empty()
  })
}

test "a member's screens follow new closures, and move on at midnight in Bangladesh"
    with test_tabs {
  play(() => {
    (rina, ann) = (officer(), joined("ann"))
    ids = add_river(rina)
    board = ann.open_tab("/")
    expect board.is_visible("The whole river is open")
    rina.send(Server.closures.declare(closure(ids.gomti, :one_stretch, 1, 1)))
    rina.send(Server.closures.declare(closure(ids.titas, :upstream, 2, 3)))
    rina.send(Server.closures.declare(closure(ids.meghna, :one_stretch, 3, 4)))
    expect becomes_true(5s, () => drawn(board, "closed") == ["Gomti"])
    board.close()

    wait(9h)
    tab = ann.open_tab("/")
    expect drawn(tab, "closed") == ["Titas", "Khal"] and drawn(tab, "open") == ["Meghna", "Gomti"]
    tab.click("The day after")
    expect tab.is_visible("3 of 4 stretches closed") and tab.count(css(".closure")) == 2
    tab.click("Closures")
    expect tab.texts(css("[data-timing=past] strong")) == ["Gomti only"]
    expect tab.texts(css("[data-timing=current] strong")) == ["Titas and everything upstream"]
    expect tab.texts(css("[data-timing=coming] strong")) == ["Meghna only"]
    expect not tab.is_visible("Declare a closure") and tab.count(css("main button")) == 0
  })
}

test "the next closure to come is listed first, and so is the latest to have ended" with test_tabs {
  play(() => {
    rina = officer()
    ids = add_river(rina)
    for (id, day) in [(ids.titas, 9), (ids.khal, 1), (ids.gomti, 8), (ids.meghna, 2)] {
      rina.send(Server.closures.declare(closure(id, :one_stretch, day, day)))
    }

    wait(72h)
    expect rina.open_tab("/closures").texts(css(".closure strong"))
      == ["Gomti only", "Titas only", "Meghna only", "Khal only"]
  })
}
