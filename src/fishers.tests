import test_tabs { css }
import server/scenarios { TestClient }
import ./account { join_as_eve, joined }
import ./main { play }
import ./people { id_of }
import ./stretches { officer }

with scenarios

pub fn add_fisher(officer: TestClient, name: UserName, account_id: Text? = none) -> Text {
  officer.send(Server.fishers.add(FisherDetails { name, village: "Char Bhairabi", account_id }))
}

// Returns someone who is on the roll and has an account, and their id on the roll.
pub fn enrolled(officer: TestClient, name: UserName) -> (TestClient, Text) {
  member = joined(name)
  (member, add_fisher(officer, name, id_of(officer, name)))
}

pub fn remove_fisher(officer: TestClient, id: Str) {
  officer.send(Server.fishers.remove(Seen.of(officer.send(Server.fishers.one(id)))))
}

test "an officer enrolls a fisher, links their account, and takes them off the roll"
    with test_tabs {
  play(() => {
    (rina, _) = (officer(), joined("ann"))
    tab = rina.open_tab("/fishers")
    expect tab.has_text(css(".alert"), "1 account isn't linked")
    tab.click("Add a fisher")
    tab.type("Name", "Anwara")
    tab.type("Village", "Harina")
    tab.click("Add")
    expect tab.is_visible("Roll no. 1 · Harina · No account")

    tab.click("Edit details")
    tab.type("Account", "ann")
    tab.click(css("[role=option]", text: "ann@example.com (ann)"))
    tab.click("Save")
    expect tab.is_visible("Roll no. 1 · Harina · ann@example.com (ann)")
    tab.click("Fishers")
    expect tab.has_text(css("tbody"), "Linked") and tab.count(css(".alert")) == 0

    tab.click("Anwara")
    tab.click("Remove")
    tab.click("Take them off")
    expect tab.is_visible("Nobody is on the roll yet.")
  })
}

test "an account belongs to one fisher" {
  play(() => {
    rina = officer()
    _ = enrolled(rina, "ann")
    expect add_fisher(rina, "Bo", id_of(rina, "ann")) fails e
      and e.message == "That account already belongs to ann."
    expect add_fisher(rina, "Bo", "nobody") fails e
      and e.message == "That account has been deleted."
  })
}

test "a roll number is never given twice" {
  play(() => {
    rina = officer()
    (_, bo) = (add_fisher(rina, "Ann"), add_fisher(rina, "Bo"))
    remove_fisher(rina, bo)
    _ = add_fisher(rina, "Cy")
    expect rina.send(Server.fishers.list()).map(fisher => fisher.number) == [1, 3]
  })
}

test "a fisher whose invitation is withdrawn stays on the roll, with no account" {
  play(() => {
    rina = officer()
    rina.send(Server.people.invite("Ann", "ann@example.com", :member))
    ann = add_fisher(rina, "Ann", id_of(rina, "ann"))
    rina.send(Server.people.withdraw(id_of(rina, "ann")))
    expect rina.send(Server.fishers.one(ann)).details.account_id is none
  })
}

test "a stranger can't pass for a fisher by putting the fisher's address in their name"
    with test_tabs {
  play(() => {
    rina = officer()

    // The field shows only the start of this, and the spaces make that look like all of it.
    join_as_eve("Karim (karim@example.com){" ".repeat(70)}.")
    tab = rina.open_tab("/fishers/{add_fisher(rina, "Karim")}")
    tab.click("Edit details")
    tab.type("Account", "karim@example.com")
    tab.click(css("[role=option]"))
    expect tab.value("Account").first_bytes(25).contains("eve@example.com")
  })
}
