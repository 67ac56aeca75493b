import test_tabs { BrowserTab, css, open_tab, wait }
import ./showpieces { Showpiece }
import ./solver
import ./testing/screen { is_bar_down, log, notch_angles, score, stars }
import ./testing/steps { play, turn }

with test_tabs

fn award(tab: BrowserTab) -> (Int, Text) { (stars(tab), tab.texts(css(".victory p"))[0]) }

test "par earns three stars, and more changes earn fewer" {
  tab = open_tab("/?safe=tea_caddy")
  play(tab, [5, -2])
  expect award(tab) == (3, "1 change of direction. It can’t be done in fewer.")
  expect tab.is_visible("Inside is the last leaf of summer")
  tab.click("Play again")
  expect not is_bar_down(tab) and score(tab) == ["0", "1", "0 of 2"]
  play(tab, [2, -2, 5, -2])
  expect award(tab) == (2, "3 changes of direction. It can be done in 1.")
  tab.click("Play again")
  play(tab, [-1, 3, -2, 5, -2])
  expect award(tab) == (1, "4 changes of direction. It can be done in 1.")
}

test "an open safe's wheels can't be turned or undone" {
  tab = open_tab("/")
  play(tab, [12, -1])
  tab.press("z")
  tab.press("backspace")
  expect log(tab) == [10] and notch_angles(tab) == [0, 0, 0]
}

test "the page comes back to the first safe that hasn't been opened" {
  tab = open_tab("/")
  play(tab, [10])
  expect tab.texts(css("h2")) == ["The Music Box"]
  tab.reload()
  expect tab.texts(css("h2")) == ["The Tea Caddy"]
}

test "Back leads to the safe before, locked again" {
  tab = open_tab("/?safe=music_box")
  play(tab, [10])
  tab.click("Next safe")
  play(tab, [2])
  tab.back()
  expect tab.texts(css("h2")) == ["The Music Box"] and log(tab).is_empty()
}

fn expect_locked(tab: BrowserTab, title: Str) {
  expect tab.texts(css("h2")) == [title] and log(tab).is_empty() and not is_bar_down(tab)
}

type Exit = next_safe | cabinet | workshop

// An address that names no safe shows the first unopened one, and opening it changes which that is.
test "Back leads to the safe before, even if its address named none" {
  set_time_limit(2m)
  tab = open_tab(each("/", "/?safe=9999"))
  play(tab, [10])
  match each(Exit.next_safe, :cabinet, :workshop) {
    :next_safe => tab.click("Next safe")
    :cabinet => {
      tab.click("Cabinet")
      tab.click(css("dialog a[href$=orrery]"))
    }
    :workshop => {
      tab.click("Cabinet")
      tab.click("5 wheels")
    }
  }

  second = tab.texts(css("h2"))[0]
  expect second != "The Music Box"
  tab.back()
  expect_locked(tab, "The Music Box")
  tab.forward()
  expect_locked(tab, second)
}

test "Back finds the first visit's safe after a reload too" {
  tab = open_tab("/")
  play(tab, [10])
  tab.click("Next safe")
  play(tab, [5, -2])
  tab.click("Next safe")
  tab.reload()
  tab.back()
  expect_locked(tab, "The Tea Caddy")
  tab.back()
  expect_locked(tab, "The Music Box")
}

test "the whole cabinet can be played through at par, and leads on to the workshop" {
  set_time_limit(2m)
  tab = open_tab("/")
  for showpiece in Showpiece.all {
    expect tab.texts(css("h2"))[0] == showpiece.title and not is_bar_down(tab)
    plan = solver.solve(showpiece.safe().train) else panic("the safe has no plan")
    play(tab, plan.turns)
    expect is_bar_down(tab) and award(tab).0 == 3
    tab.click("Next safe")
  }

  expect tab.texts(css("h2")) == ["Safe No. 7000"]
}

test "on a phone, the bar is still in sight when it drops" {
  tab = open_tab("/?safe=tea_caddy")
  tab.resize(390, 664)
  turn(tab, 5)
  turn(tab, -2)
  wait(500ms)
  expect is_bar_down(tab) and tab.bounding_box(css(".beam")).y >= 0.0
}

// The door has finished swinging 1.4 seconds after the last click.
test "in any window, the safe holds still while it opens, and then the way on is shown" {
  set_time_limit(2m)
  (width, height) = each((320, 568), (390, 664), (768, 900), (844, 390), (900, 400), (1280, 800))
  tab = open_tab("/?safe=tea_caddy")
  tab.resize(width, height)
  play(tab, [5, -1])
  locked = tab.bounding_box(css(".case"))
  always(
    () => tab.bounding_box(css(".case")) == locked,
    () => {
      play(tab, [-1])
      wait(1400ms)
    },
  )

  expect tab.is_focused(css(".victory"))
  wait(1s)
  next = tab.bounding_box("Next safe")
  expect 0.0 <= next.y and next.y + next.height <= F64(height)
}
