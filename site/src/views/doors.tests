import test_tabs { open_tab }
import ../audit { audit }
import ./expected { expect_answer }

with test_tabs

test "a door chooses its unit type, and a second click lets go of it" {
  tab = open_tab("/")
  tab.click("10×20 Garage")
  expect tab.is_visible("All increases, on 10×20 units")
  expect_answer(tab, audit(unit_type: :garage), 12)
  tab.click("5×5 Locker")
  expect_answer(tab, audit(unit_type: :locker), 12)
  tab.click(each("5×5 Locker", "All types"))
  expect_answer(tab, audit(), 12)
}
