import test_tabs { css, open_tab }
import ./views/reading { open_list }

with test_tabs

test "the page and its three lists fit a phone, a tablet and a laptop" {
  tab = open_tab("/")
  for width in [360, 800, 1200] {
    tab.resize(width, 800)
    for list in ["Passed", "Failed", "Untested"] {
      open_list(tab, list)
      expect not tab.overflows_horizontally(css("html"))
      expect not tab.overflows_horizontally(css(".glasses"))
    }
  }
}

test "random use never breaks the page" {
  set_time_limit(3m)
  open_tab("/").run_random_steps(60)
}
