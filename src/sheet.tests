// A season's sheet, as officers see it.
import test_tabs { css }
import server/scenarios { becomes_true }
import ./cooperative { ban, favoured_by_rounding, late_closure }
import ./main { play }
import ./reading { column, downloaded, totals }

with scenarios

test "the sheet shows advances and balances, and who may have some now" with test_tabs {
  play(() => {
    it = ban(1.5)
    it.give(:ann, 7)
    it.give(:bo, 2)
    tab = it.open_sheet()
    expect tab.has_text(css("hgroup"), "Advances of 1.5 kg for each day lost")
    expect totals(tab) == ["9 kg", "91 kg"] and tab.count(css(".over")) == 0
    expect column(tab, "Advances (kg)") == ["7", "2", "0"]
      and column(tab, "Balance (kg)") == ["26", "65", "0"]
    tab.click("Still to collect")
    expect column(tab, "Name") == ["Bo"]
    expect downloaded(tab) == [
      "Roll no.,Name,Village,Days lost,Rice (kg),Advances (kg),Balance (kg),May have now (kg)",
      "1,Ann,Char Bhairabi,10,33,7,26,0",
      "2,Bo,Char Bhairabi,20,67,2,65,5",
      "3,Chitra,Char Bhairabi,0,0,0,0,0",
    ]

    it.give(:bo, 5)
    expect becomes_true(5s, () => tab.is_visible("Nobody may have an advance now."))
  })
}

test "the sheet marks who is over their share, and hands over only the balances" with test_tabs {
  play(() => {
    var it = late_closure(bo_takes: 20)
    it.give(:chitra, 40)
    it.wait_until_april()
    tab = it.open_sheet()
    expect tab.texts(css(".over")) == ["16 kg over"]
      and tab.has_text(css("tbody tr:first-child"), "over")
    tab.click("Make final")
    tab.click("Make them final")
    expect tab.is_visible("These shares are final. 0 of 7 kg collected.")
      and tab.is_visible("Reopen")
    expect totals(tab) == ["93 kg", "7 kg"]
      and tab.count(css("tbody button", text: "Hand over")) == 1
    tab.click("Still to collect")
    expect column(tab, "Name") == ["Bo"]
    tab.click("Hand over 7 kg to Bo")
    expect totals(tab) == ["100 kg", "0 kg"] and not tab.is_visible("Reopen")
    expect downloaded(tab)[..3] == [
      "Roll no.,Name,Village,Days lost,Rice (kg),Advances (kg),Balance (kg),Collected",
      "1,Ann,Char Bhairabi,10,17,33,0,",
      "2,Bo,Char Bhairabi,20,33,20,7,2027-04-01",
    ]
  })
}

test "the sheet offers a kilogram that the rounding gives, and then marks it as over"
    with test_tabs {
  play(() => {
    var it = favoured_by_rounding()
    it.wait_until_april()
    it.make_final()
    tab = it.open_sheet()
    tab.click("Still to collect")
    expect column(tab, "Name") == ["Ann", "Bo", "Chitra"]
    tab.click("Still to collect")
    expect tab.texts(css(".over")) == ["3 kg over"]
    tab.click("Hand over 1 kg to Chitra")
    expect tab.texts(css(".over")) == ["1 kg over", "3 kg over"]
  })
}

test "if nobody lost a day, what wasn't advanced is still in store" with test_tabs {
  play(() => {
    it = ban(10)
    it.give(:ann, 33)
    it.withdraw_closures_and_anns_permit()
    tab = it.open_sheet()
    expect totals(tab) == ["33 kg", "67 kg"] and tab.texts(css(".over")) == ["33 kg over"]
  })
}

test "once the shares are final, the sheet lists advances but offers no change" with test_tabs {
  play(() => {
    var it = ban(1.5)
    it.wait_until_april()
    tab = it.open_sheet()
    tab.click("Advance 15 kg to Ann")
    tab.click("Hand over")
    tab.click("Make final")
    tab.click("Make them final")
    expect tab.is_visible("Hand over 18 kg to Ann") and tab.count(css(".advance")) == 0
    tab.click("Ann's advances, 15 kg")
    expect tab.texts(css("dialog li")) == ["15 kg on Apr 1, 2027"]
  })
}
