// Choosing a safe from the cabinet or its workshop, and going on to the next.
import test_tabs { css, open_tab, role }
import ../showpieces { Showpiece }
import ../solver
import ../testing/screen { is_bar_down, log, planned_turns, stars }
import ../testing/steps { play, write }

with test_tabs

test "choosing a safe closes the cabinet and starts afresh" {
  tab = open_tab("/")
  play(tab, [3])
  tab.click("Cabinet")
  expect tab.count(role(:dialog)) == 1
  tab.click(css("a[href$=orrery]"))
  expect tab.count(role(:dialog)) == 0 and tab.texts(css("h2")) == ["The Orrery"]
  expect log(tab).is_empty()
}

test "keys don't reach the dial while the cabinet is open, and closing it keeps the attempt" {
  tab = open_tab("/")
  play(tab, [3])
  tab.click("Cabinet")
  play(tab, [-1])
  tab.press("escape")
  expect log(tab) == [3]
}

test "the workshop makes a safe to order, and its address brings it back" {
  tab = open_tab("/")
  tab.click("Cabinet")
  tab.click("5 wheels")
  expect tab.count(css(".wheel")) == 5 and tab.address().starts_with("/?safe=5")
  friend = open_tab(tab.address(), browser: "friend")
  expect friend.screen() == tab.screen()
}

test "the whole cabinet can be played through at par, and leads on to the workshop" {
  set_time_limit(2m)
  tab = open_tab("/")
  for showpiece in Showpiece.all {
    expect tab.texts(css("h2"))[0] == showpiece.title and not is_bar_down(tab)
    solution = solver.solve(showpiece.safe().train) else panic("the safe has no solution")
    play(tab, solution.turns)
    expect is_bar_down(tab) and stars(tab) == 3
    tab.click("Next safe")
  }

  expect tab.texts(css("h2")) == ["Safe No. 7000"]
}

test "choosing the safe that's on the bench changes nothing" {
  tab = open_tab("/?safe=orrery")
  play(tab, [9])
  tab.click("Hint")
  tab.click("Planning")
  write(tab, [4])
  tab.click("Cabinet")
  tab.click(css("a[href$=orrery]"))
  expect tab.count(role(:dialog)) == 0 and log(tab) == [9] and planned_turns(tab) == [4]
  expect tab.texts(css(".hint")) == ["Turn 14 clicks clockwise. Par is still within reach."]
}
