// Turning the sound off.
import test_tabs { open_tab }
import ../testing/screen { is_bar_down }
import ../testing/steps { play }

with test_tabs

test "the sound stays off after a reload" {
  tab = open_tab("/")
  expect tab.attribute("Sound", "aria-pressed") == "true"
  tab.click("Sound")
  tab.reload()
  expect tab.attribute("Sound", "aria-pressed") == "false"
}

// A test can't listen, so these two rely on the claims in sound.stet, which are checked as they
// run.
test "no note is played while the sound is off" {
  tab = open_tab("/")
  play(tab, [3])
  tab.click("Sound")
  play(tab, [7])
  expect is_bar_down(tab)
}

test "turning the sound off, here or in another tab, leaves none of the fanfare to come" {
  tab = open_tab("/")
  play(tab, [10])
  if each(true, false) { tab.click("Sound") } else { tab.store(:local, "sound", "false") }
  expect tab.attribute("Sound", "aria-pressed") == "false"
}
