// Sums safes up, so that a test can tell if any of them differs from what was published.
import codec
import sha256
import ../safe { Safe }

// All that makes a safe the one that it is, in a form that doesn't depend on its fields' names.
pub fn blueprint(safe: Safe) -> List<Text> {
  List.filled_by(safe.sockets.size, index => {
    wheel = safe.train.wheels[index]
    driver = if wheel.driver is some(at) { "wheel {at}" } else { "the dial" }
    "socket {safe.sockets[index]}, {if wheel.is_reversed { "crossed" } else { "open" }} belt "
      + "from {driver}, pin {wheel.pin} of {wheel.slack}, notch {wheel.position} of {wheel.size}"
  })
}

pub fn digest(safes: [Safe]) -> Text {
  text = safes.map(safe => blueprint(safe).join("; ")).join("\n")
  codec.hex(sha256.sha256(text)[..8])
}
