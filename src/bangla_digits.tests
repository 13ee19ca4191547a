// An advance's kilograms, typed in Bangla digits.
import test_tabs { css }
import server/scenarios
import ./cooperative { before_any_closure, twelfth_of_march }
import ./main { play }

with scenarios

test "an advance can be typed in Bangla digits, in either language" with test_tabs {
  play(() => {
    it = twelfth_of_march()
    tab = it.open_sheet()
    if each(false, true) { tab.click("বাংলা (Bangla)") }
    tab.click(css("tbody tr:first-child .advance"))
    for typed in ["১৬", "০", "২.৫"] {
      tab.type("Kilograms", typed)
      tab.click("Hand over")
      expect tab.has_text(css("dialog form"), "up to 15 kg now") and it.advanced() == [0, 0, 0]
    }

    tab.type("Kilograms", "৭")
    tab.click("Hand over")
    expect it.advanced() == [7, 0, 0] and it.balances() == [26, 67, 0]
  })
}

type Digit = Int where 0 <= it <= 9
data Keystroke { digit: Digit, is_bangla: Bool }
type Keystrokes = List<Keystroke> where 1 <= it.size <= 3

test "an amount in any mix of digits counts as its number" (keys: Keystrokes) {
  set_time_limit(5m)
  var typed = "", kg = 0
  for key in keys {
    typed.push_char(
      (if key.is_bangla { "০১২৩৪৫৬৭৮৯" } else { "0123456789" }).chars.list()[key.digit]
    )
    kg = kg * 10 + key.digit
  }

  play(() => {
    it = before_any_closure(100, 1000, [])
    it.close(:ann, 1, 5)
    is_accepted = it.rina.post_call(it.giving(:ann, typed)).status() == 200
    expect is_accepted == (1 <= kg <= 500) and it.advanced() == [if is_accepted { kg } else { 0 }]
  })
}
