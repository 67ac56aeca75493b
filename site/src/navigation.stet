// Going to another safe. A link is a `SafeLink`, and code calls `go_to`. Either one changes the
// address, as Back does, and the game then follows it.
import router
import ./address
import ./choice { Choice }
import ./game

task follow_address {
  restart on address.code

  if address.requested() != game.choice { game.change_safe(address.requested()) }
}

pub view SafeLink(to: Choice, children: view(), ...a) {
  <a href={address_of(to)} on.click={mark_place()} ...>children()</a>
}

pub fn go_to(choice: Choice) {
  mark_place()
  router.push(address_of(choice))
}

fn address_of(choice: Choice) -> Href { "?safe={choice.code()}" }

// An address that names no safe means another one once this is opened. So before any move to
// another safe, this one's name goes in the history, for Back to find.
fn mark_place() {
  if address.named is none { router.replace(address_of(game.choice)) }
}
