import test_tabs { open_tab }
import ./examiner { outcomes, text_of, totals }

with test_tabs

test "a ruling on a kind governs its faults, and taking it away leaves them unruled" {
  tab = open_tab("/")
  tab.click("Rulings")
  expect text_of(tab, ".is-needed span") == "Hole or tear 1 fault"
  tab.type("Ruling on Hole or tear", "Leave as it is")
  tab.type("Ruling on Misshapen letter", "No ruling")
  expect text_of(tab, ".is-needed span") == "Misshapen letter 2 faults"
  expect totals(tab) == "3 | 0 | 2 | 5 of 713"
  tab.click("Faults")
  expect outcomes(tab) == "Touch-up | Held | Left as it is | No ruling | No ruling | Touch-up"
}
