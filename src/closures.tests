import server/scenarios { TestClient, anonymous, kill, start }
import ../share/calendar { in_march }
import ../share/closing { closure }
import ./account { joined, signed_in }
import ./main { play }
import ./stretches { add_river, officer, remove_stretch }

with scenarios

fn only_notice(reader: TestClient) -> Notice {
  notices = reader.send(Server.closures.list())
  expect notices.size == 1
  copy notices[0]
}

test "only officers declare, change or withdraw a closure" {
  play(() => {
    rina = officer()
    ban = closure(add_river(rina).titas, :upstream, 1, 9)
    rina.send(Server.closures.declare(ban))
    notice = only_notice(rina)
    shorter = Edit.of(ban, Closure { ..ban, days: in_march(1, 2) })
    for (caller, kind) in [
      (joined("ann"), calls.CallErrorKind.forbidden),
      (anonymous(), calls.CallErrorKind.signed_out),
    ] {
      expect caller.send(Server.closures.declare(ban)) fails e and e.kind == kind
      expect caller.send(Server.closures.update(notice.id, shorter)) fails e and e.kind == kind
      expect caller.send(Server.closures.withdraw(Seen.of(notice))) fails e and e.kind == kind
    }

    expect only_notice(rina) == notice
  })
}

test "a closure is declared once, even if it's sent again after the server is killed" {
  play(() => {
    rina = officer()
    ban = closure(add_river(rina).titas, :upstream, 1, 9)
    same_call = rina.with_header("idempotency-key", "ban")
    same_call.send(Server.closures.declare(ban))
    kill()
    start([])
    same_call.send(Server.closures.declare(ban))
    expect only_notice(rina).closure == ban
  })
}

test "an officer whose screen is behind doesn't undo another's change" {
  play(() => {
    (rina, admin) = (officer(), signed_in("admin"))
    ban = closure(add_river(rina).titas, :upstream, 1, 9)
    rina.send(Server.closures.declare(ban))
    stale = only_notice(rina)
    longer = Edit.of(ban, Closure { ..ban, days: in_march(1, 20) })
    _ = admin.send(Server.closures.update(stale.id, longer))

    reworded = Server.closures.update(stale.id, Edit.of(ban, Closure { ..ban, reason: "Floods" }))
    expect rina.send(reworded) fails e and e.code == "changed_elsewhere"
    expect rina.send(Server.closures.withdraw(Seen.of(stale))) fails e
      and e.code == "changed_elsewhere"
    admin.send(Server.closures.withdraw(Seen.of(only_notice(admin))))
    expect rina.send(reworded) fails e and e.message == "That closure has been withdrawn."
  })
}

test "a closure's stretch has to exist, and can't then be removed" {
  play(() => {
    rina = officer()
    ids = add_river(rina)
    remove_stretch(rina, ids.gomti)
    expect rina.send(Server.closures.declare(closure(ids.gomti, :upstream, 1, 9))) fails e
      and e.message == "That stretch has been removed."
    rina.send(Server.closures.declare(closure(ids.khal, :upstream, 1, 9)))
    expect remove_stretch(rina, ids.khal) fails e and e.message.contains("A closure names Khal")
  })
}
