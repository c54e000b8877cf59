import test_tabs { css, open_tab }

with test_tabs

test "a printout has the drawings and the verdict, and none of the controls" {
  tab = open_tab("/")
  expect tab.is_visible("Floor to floor") and tab.is_visible("Move the foot")
  tab.resize(720, 1000)
  tab.set_printing(true)
  expect not tab.is_visible("Floor to floor") and not tab.is_visible("Move the foot")
  expect tab.is_visible("It fits.") and tab.is_visible("Step 14")
  expect not tab.overflows_horizontally(css("#list .compact"))
}
