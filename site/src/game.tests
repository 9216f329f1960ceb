import test_tabs { open_tab, wait }
import ./helpers { add, stamps, stamps_now }

with test_tabs

test "the consequences spread one ruling at a time" {
  tab = open_tab("/")
  add(tab, "Re Jack Frost", "Re Drizzle")
  expect stamps_now(tab) == "Fallen Stands Fallen Stands Stands"
  wait(500ms)
  expect stamps_now(tab) == "Fallen Stands Fallen Fallen Stands"
  wait(420ms)
  expect stamps_now(tab) == "Fallen Stands Stands Fallen Stands"
  wait(840ms)
  expect stamps_now(tab) == "Stands Fallen Stands Fallen Stands"
}

test "the chart ends up right when one change interrupts another" {
  tab = open_tab("/")
  add(tab, "Re Jack Frost", "Re Drizzle")
  wait(500ms)
  add(tab, "Re Jack Frost", "Re Poultry")
  expect stamps(tab) == "Stands Fallen Stands Fallen Stands"
  tab.click("Back to the chart")
  tab.click("Undo")
  tab.click("Undo")
  wait(900ms)
  tab.click("Redo")
  tab.click("Undo")
  expect stamps(tab) == "Fallen Stands Fallen Stands Stands"
}
