import test_tabs { BrowserTab, css, open_blank_tab, open_tab, wait }
import ./browsing { is_bar_down, logged_turns, play }

with test_tabs

// One more click clockwise opens the Queen's Vault, whose chart is as tall as any.
const all_but_the_last_click = [-25, 13, -10, 8, -4, 1]

fn double_click(tab: BrowserTab, target: Str) {
  tab.hover(target)
  for _ in 0..2 {
    tab.pointer_down()
    tab.pointer_up()
    wait(120ms)
  }

  wait(2s)
}

test "the tap that opens a safe doesn't go on to press Next safe" {
  tab = open_blank_tab()
  tab.add_touch_screen()
  tab.resize(390, 844)
  tab.visit("/?safe=queens_vault")
  play(tab, all_but_the_last_click)
  plot = tab.bounding_box(css(".plot"))
  tab.finger_down(css(".plot"), plot.width * (0.5 + 1.0 / 62.0), plot.height * 0.65)
  tab.finger_up()
  wait(2s)
  expect tab.texts(css("h2")) == ["The Queen’s Vault"] and is_bar_down(tab)
}

test "a double click on Play again makes no turn" {
  tab = open_tab("/?safe=queens_vault")
  play(tab, all_but_the_last_click + [1])
  double_click(tab, "Play again")
  expect logged_turns(tab).is_empty()
}

test "a double click in the cabinet makes no turn on the safe that it chose" {
  tab = open_tab("/")
  tab.click("Cabinet")
  double_click(tab, css("a[href$=sleeping_cat]"))
  expect tab.texts(css("h2")) == ["The Sleeping Cat"] and logged_turns(tab).is_empty()
}
