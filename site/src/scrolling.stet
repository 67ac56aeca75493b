// Keeps the page where the player has scrolled it, and knows if it may still be gliding.
import browser

// A browser doesn't say if a touch stopped a glide, so any scroll counts as one for this long.
const glide_time = 250ms

// The window's width when the page was last propped.
var propped_width = 0.0

pub fn watch(content: HTMLElement) {
  window.on_resize(_ => prop(content))
  window.on_scroll(_ => {
    prop(content)
    note_scroll()
  })
}

// A mouse can't stop a glide, so it never has to wait.
pub fn may_stop_glide(press: PointerEvent) -> Bool {
  (press.touch or press.pen) and note_scroll.running
}

action note_scroll() {
  restart if running

  await sleep(glide_time)
}

// A browser scrolls back when a page gets too short for where it's scrolled, and that would move
// everything under the hand. So whatever goes from `content`, it still reaches as far down the
// window as it did. The spare room goes as it's scrolled out of sight.
fn prop(content: HTMLElement) {
  // At another width, the page is laid out afresh, and its old height means nothing.
  if window.inner_width != @propped_width { content.style.min_height = "" }
  @propped_width = window.inner_width

  box = content.get_bounding_client_rect()
  height = if window.scroll_y > 0.0 { min(box.height, window.inner_height - box.top) } else { 0.0 }
  content.style.min_height = "{height}px"
}
