// The dialogs on a season's sheet that give an advance, and list and undo the others.
import test_tabs { BrowserTab, css }
import server/scenarios { becomes_true, kill, start, wait }
import ../share/calendar { march }
import ./account { signed_in }
import ./cooperative { ban, twelfth_of_march }
import ./main { play }
import ./reading { amounts, column, totals }

with scenarios

fn hand_over(tab: BrowserTab, kg: Int, day: Str) {
  tab.type("Kilograms", "{kg}")
  tab.type("Day", day)
  tab.click("Hand over")
}

test "an officer hands over fewer kilograms and then the rest, and undoes a mistake"
    with test_tabs {
  play(() => {
    it = ban(1.5)
    tab = it.open_sheet()
    expect column(tab, "May have now (kg)") == ["Advance 7 kg", "Advance 7 kg", "0"]
    tab.click("Advance 7 kg to Ann")
    expect tab.is_visible("Roll no. 1 · Char Bhairabi")
    for typed in ["8", "0", "2.5"] {
      tab.type("Kilograms", typed)
      tab.click("Hand over")
      expect tab.has_text(css("dialog form"), "Ann may have up to 7 kg now.")
    }

    tab.type("Kilograms", "4")
    tab.click("Hand over")
    tab.click("Advance 3 kg to Ann")
    tab.click("Hand over")
    expect column(tab, "May have now (kg)") == ["0", "Advance 7 kg", "0"]
      and totals(tab) == ["7 kg", "93 kg"]

    tab.click("Ann's advances, 7 kg")
    expect tab.texts(css("dialog li > div")) == ["4 kg on Mar 5, 2027", "3 kg on Mar 5, 2027"]
    tab.click("Undo 4 kg on Mar 5, 2027")
    tab.click("Undo it")
    expect tab.texts(css("dialog li > div")) == ["3 kg on Mar 5, 2027"]
    tab.click("Close")

    // Her own changes don't stop her next press.
    tab.click("Advance 4 kg to Ann")
    tab.click("Hand over")
    expect it.advanced() == [7, 0, 0]
  })
}

test "a second desk is stopped by an advance that comes while its dialog is open" with test_tabs {
  play(() => {
    it = ban(1.5)
    tab = signed_in("admin").open_tab("/rice/{it.season_id}")
    tab.click("Advance 7 kg to Ann")
    tab.type("Kilograms", "3")
    it.give(:ann, 3)

    // The news may or may not have reached the screen.
    wait(each(0s, 5s))
    tab.click("Hand over")
    expect it.advanced() == [3, 0, 0] and tab.has_text(css("dialog form"), "changed")
    tab.click("Cancel")
    tab.click("Advance 7 kg to Bo")
    tab.click("Hand over")
    expect it.advanced() == [3, 7, 0]
  })
}

test "a dialog stays when another desk's advance takes its row off the list" with test_tabs {
  play(() => {
    it = ban(1.5)
    tab = signed_in("admin").open_tab("/rice/{it.season_id}")
    tab.click("Still to collect")
    tab.click("Advance 7 kg to Ann")
    it.give(:ann, 7)
    expect becomes_true(5s, () => column(tab, "Name") == ["Bo"])
    expect tab.has_text(css("dialog form"), "May have 0 kg now, and has had 7 kg.")
    expect tab.value("Kilograms") == "7"
    tab.click("Hand over")
    expect tab.has_text(css("dialog form"), "changed") and it.advanced() == [7, 0, 0]
  })
}

test "an advance whose reply is lost counts once, and isn't reported as refused" with test_tabs {
  play(() => {
    it = ban(1.5)
    tab = it.open_sheet()
    tab.click("Advance 7 kg to Ann")
    tab.type("Kilograms", "3")
    tab.set_network(:lost_reply(1))
    tab.click("Hand over")
    wait(45s)
    expect it.advanced() == [3, 0, 0] and totals(tab) == ["3 kg", "97 kg"]
    expect tab.count(css(".advance-form")) == 0 and not tab.has_text(css("body"), "changed")
  })
}

test "an Undo that's confirmed late leaves a newer advance alone" with test_tabs {
  play(() => {
    it = ban(1.5)
    it.give(:ann, 3)
    tab = signed_in("admin").open_tab("/rice/{it.season_id}")
    tab.click("Ann's advances, 3 kg")
    tab.click("Undo 3 kg on Mar 5, 2027")
    it.rina.send(it.undoing_advance(:ann, 0))
    it.give(:ann, 3)
    if each(true, false) {
      tab.click("Undo it")
      expect tab.has_text(css("body"), "Ann's advances have changed since you saw them.")
    } else {
      // Once the news has reached the screen, the question is taken away.
      wait(5s)
      expect tab.has_text(css("body"), "This page changed before you could answer")
    }

    expect it.advanced() == [3, 0, 0]
  })
}

test "an open sheet moves on at midnight, but the amount in an open dialog doesn't" with test_tabs {
  play(() => {
    it = ban(1.5)
    wait(8h + 59m)
    tab = it.open_sheet()
    tab.click("Advance 7 kg to Ann")
    wait(70s)
    expect tab.has_text(css("dialog form"), "May have 9 kg now") and tab.value("Kilograms") == "7"
    expect tab.value("Day") == "2027-03-06"
    tab.click("Hand over")
    expect column(tab, "May have now (kg)") == ["Advance 2 kg", "Advance 9 kg", "0"]
      and it.listed(:ann) == [(7, 6)]
  })
}

test "a Day that's left alone is today, even on a screen that has had no signal since yesterday"
    with test_tabs {
  play(() => {
    it = ban(1.5)
    wait(8h + 59m)
    tab = it.open_sheet()
    tab.set_network(:offline)
    wait(70s)
    tab.click("Advance 7 kg to Ann")
    expect tab.value("Day") == "2027-03-05"
    tab.click("Hand over")
    tab.set_network(:ok)
    wait(30s)
    expect it.listed(:ann) == [(7, 6)]
  })
}

test "a Day that's been chosen stays at midnight, and isn't kept for the next advance"
    with test_tabs {
  play(() => {
    it = ban(1.5)
    wait(8h + 59m)
    tab = it.open_sheet()
    tab.click("Advance 7 kg to Ann")
    tab.type("Day", "2027-03-04")
    wait(70s)
    tab.type("Kilograms", "6")
    tab.click("Hand over")
    tab.click("Advance 3 kg to Ann")
    expect tab.value("Day") == "2027-03-06"
    tab.click("Hand over")
    expect it.listed(:ann) == [(6, 4), (3, 6)]
  })
}

test "an advance that's entered late has its own day, and the record has both days" with test_tabs {
  play(() => {
    it = twelfth_of_march()
    tab = it.open_sheet()
    tab.click("Advance 15 kg to Ann")
    expect tab.value("Day") == "2027-03-12"
    hand_over(tab, 7, "2027-03-05")
    if each(false, true) {
      kill()
      start([])
      tab.reload()
    }

    expect totals(tab) == ["7 kg", "93 kg"]
    expect amounts(it.ann.open_tab("/my-rice"))
      == ["33 kg", "Advance on Mar 5, 2027", "7 kg", "Balance", "26 kg", "May have now", "8 kg"]
    tab.click("Record")
    expect tab.texts(css(".record strong"))[0]
      == "Advanced 7 kg to Ann (roll no. 1), handed over on 5 Mar 2027"
    expect tab.texts(css(".record small"))[0].contains("Mar 12, 2027")
  })
}

test "the dialog refuses a day after today, no day, and too much for a day" with test_tabs {
  play(() => {
    it = twelfth_of_march()
    tab = it.open_sheet()
    tab.click("Advance 15 kg to Ann")
    for (kg, day, refusal) in [
      (1, "2027-03-13", "or earlier"),
      (1, "", "This is required."),
      (1, "2027-02-28", "Ann may have 0 kg for 28 Feb 2027."),
      (2, "2027-03-01", "Ann may have up to 1 kg for 1 Mar 2027."),
    ] {
      hand_over(tab, kg, day)
      expect tab.has_text(css("dialog form"), refusal) and it.listed(:ann).is_empty()
    }

    hand_over(tab, 1, "2027-03-01")
    expect it.listed(:ann) == [(1, 1)] and tab.count(css(".advance-form")) == 0
  })
}

test "advances are listed by day, and within a day in the order entered" with test_tabs {
  play(() => {
    it = twelfth_of_march()
    tab = it.open_sheet()
    tab.click("Advance 18 kg to Bo")
    tab.type("Kilograms", "5")
    tab.click("Hand over")
    tab.click("Advance 13 kg to Bo")
    hand_over(tab, 4, "2027-03-06")
    tab.click("Advance 9 kg to Bo")
    hand_over(tab, 2, "2027-03-06")
    expect amounts(it.open_page_of(:bo)) == [
      "67 kg", "Advance on Mar 6, 2027", "4 kg", "Advance on Mar 6, 2027", "2 kg",
      "Advance on Mar 12, 2027", "5 kg", "Balance", "56 kg", "May have now", "7 kg",
    ]

    tab.click("Bo's advances, 11 kg")
    expect tab.texts(css("dialog li > div"))
      == ["4 kg on Mar 6, 2027", "2 kg on Mar 6, 2027", "5 kg on Mar 12, 2027"]
    tab.click(css("dialog li:first-child button"))
    tab.click("Undo it")
    expect tab.texts(css("dialog li > div")) == ["2 kg on Mar 6, 2027", "5 kg on Mar 12, 2027"]
    expect it.last_entries(1) == ["Undid the advance of 4 kg to Bo (roll no. 2) on 6 Mar 2027"]
  })
}

test "a second desk is stopped by an advance for another day" with test_tabs {
  play(() => {
    it = twelfth_of_march()
    tab = signed_in("admin").open_tab("/rice/{it.season_id}")
    tab.click("Advance 15 kg to Ann")
    it.enter(:ann, 3, march(5))
    hand_over(tab, 3, "2027-03-08")
    expect it.listed(:ann) == [(3, 5)] and tab.has_text(css("dialog form"), "changed")
  })
}
