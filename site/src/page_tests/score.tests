// The count of changes, and the stars that an opening earns.
import test_tabs { BrowserTab, css, open_tab }
import ../testing/screen { is_bar_down, log, score, stars }
import ../testing/steps { play, press_keys, turn }

with test_tabs

test "the score counts changes of direction, and not clicks or turns" {
  tab = open_tab("/")
  expect score(tab) == ["0", "0", "0 of 3"]
  turn(tab, 4)
  expect score(tab) == ["0", "0", "0 of 3"] and tab.count(css(".over-par")) == 0
  turn(tab, -7)
  turn(tab, 1)
  expect score(tab) == ["2", "0", "1 of 3"] and tab.count(css(".over-par")) == 1
  expect log(tab) == [4, -7, 1]
}

fn award(tab: BrowserTab) -> (Int, Text) { (stars(tab), tab.texts(css(".victory p"))[0]) }

test "README.md's example opens the Tea Caddy with three stars" {
  tab = open_tab("/?safe=tea_caddy")
  press_keys(tab, "right right right right right left left")
  expect is_bar_down(tab) and award(tab) == (3, "1 change of direction. It can’t be done in fewer.")
}

test "par earns three stars, and more changes earn fewer" {
  tab = open_tab("/?safe=tea_caddy")
  play(tab, [5, -2])
  expect award(tab) == (3, "1 change of direction. It can’t be done in fewer.")
  expect tab.is_visible("Inside is the last leaf of summer")
  tab.click("Play again")
  expect not is_bar_down(tab) and score(tab) == ["0", "1", "0 of 2"]
  play(tab, [2, -2, 5, -2])
  expect award(tab) == (2, "3 changes of direction. It can be done in 1.")
  tab.click("Play again")
  play(tab, [-1, 3, -2, 5, -2])
  expect award(tab) == (1, "4 changes of direction. It can be done in 1.")
}
