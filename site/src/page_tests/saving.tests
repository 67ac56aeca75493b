// What the browser keeps, and what happens if it's damaged or refused.
import test_tabs { css, open_blank_tab, open_tab }
import ../solver
import ../testing/screen { log }
import ../testing/steps { play }
import ../workshop

with test_tabs

test "the cabinet keeps each safe's best, even after a worse try and a reload" {
  tab = open_tab("/?safe=tea_caddy")
  play(tab, [2, -2, 5, -2])
  tab.click("Play again")
  play(tab, [-1, 3, -2, 5, -2])
  tab.reload()
  tab.click("Cabinet")
  expect tab.texts(css(".total")) == ["2 of 36 stars"]
  expect tab.texts(css(".opened strong")) == ["The Tea Caddy"] and tab.count(css(".earned")) == 2
  expect tab.texts(css(".shelves small"))[..4]
    == ["3 wheels", "Best: 3 changes", "3 wheels", "4 wheels"]
}

test "two tabs' wins are both kept, and a workshop safe adds no stars to the cabinet" {
  first = open_tab("/?safe=music_box")
  second = open_tab("/?safe=tea_caddy")
  play(first, [10])
  play(second, [5, -2])
  second.visit("/?safe=3000")
  play(second, solver.solve(workshop.make(3000).train)?.turns else [])
  expect second.is_visible("Inside is the key to another safe")
  first.click("Cabinet")
  expect first.texts(css(".total")) == ["6 of 36 stars"]
}

test "saved progress that can't be read doesn't stop the game" {
  tab = open_tab("/")
  tab.store(:local, "progress", `{"bests":{"music_box":{"changes":0,"stars":9}}}`)
  tab.reload()
  play(tab, [10])
  tab.click("Cabinet")
  expect tab.texts(css(".total")) == ["3 of 36 stars"]
}

test "bests from the first release are kept, and a new one is saved under its safe's number" {
  tab = open_tab("/?safe=3000")
  earlier = `"music_box":{"changes":2,"stars":2},"6042":{"changes":9,"stars":1}`
  tab.store(:local, "progress", `{"bests":{` + earlier + "}}")
  tab.reload()
  play(tab, solver.solve(workshop.make(3000).train)?.turns else [])
  expect tab.stored(:local, "progress")
    == `{"bests":{` + earlier + `,"3000":{"changes":2,"stars":3}}}`
}

test "nothing is saved of an attempt that's still under way" {
  tab = open_tab("/")
  play(tab, [9])
  tab.reload()
  expect tab.stored(:local, "progress") is none and log(tab).is_empty()
}

test "a safe still opens, and leads on, when the browser can't save" {
  tab = open_tab("/")
  tab.set_storage_full(true)
  play(tab, [10])
  tab.click("Next safe")
  expect tab.texts(css("h2")) == ["The Tea Caddy"]
}

test "one damaged best hides them all, and the old text is kept" {
  damaged = `{"bests":{"tea_caddy":{"changes":1,"stars":4},"music_box":{"changes":0,"stars":3}}}`
  tab = open_blank_tab()
  tab.store(:local, "progress", damaged)
  tab.visit("/?safe=orrery")
  tab.click("Cabinet")
  expect tab.texts(css(".total")) == ["0 of 36 stars"]
  tab.click("Close")
  play(tab, [23, -2])
  tab.click("Cabinet")
  expect tab.texts(css(".total")) == ["3 of 36 stars"]
  expect tab.stored(:local, "progress.unread") == damaged
}
