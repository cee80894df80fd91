import test_tabs

import ./page_helpers { paused_after, time }

with test_tabs

test "a key that's held down finishes only one week" {
  tab = paused_after(0)
  tab.key_down("f")
  for _ in 0..3 { tab.key_repeat("f") }
  tab.key_up("f")
  expect time(tab) == "18:00 Week 2, night 1"
}
