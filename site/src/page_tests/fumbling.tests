// Presses, keys and reloads at random.
import test_tabs { css, open_tab }
import ../testing/screen { is_bar_down }
import ../testing/steps { open_planning, write }

with test_tabs

test "random fumbling never breaks the page, or drops the bar early" {
  set_time_limit(5m)
  tab = open_tab("/?safe=tea_caddy")
  always(
    () => is_bar_down(tab) == (tab.count(css(".wheel.aligned")) == tab.count(css(".wheel"))),
    () => tab.run_random_steps(120),
  )
}

test "random fumbling with a plan never breaks the page, or drops the bar early" {
  set_time_limit(5m)
  tab = open_planning("tea_caddy")
  write(tab, [5, -9, 4])
  always(
    () => is_bar_down(tab) == (tab.count(css(".wheel.aligned")) == tab.count(css(".wheel"))),
    () => tab.run_random_steps(120),
  )
}
