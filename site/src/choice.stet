// Names any safe that the page can show, as in the address `?safe=orrery` or `?safe=5123`.
import ./safe { Safe }
import ./showpieces { Showpiece }
import ./workshop { Serial }

pub type Choice = showpiece(Showpiece) | numbered(Serial)

pub fn Choice.parse(code: Str) -> Choice? {
  if Showpiece.from_name(code) is some(showpiece) { return :showpiece(showpiece) }
  :numbered(try Serial.of(try code.to_int()))
}

pub fn Choice.code(self) -> Text {
  match self {
    :showpiece(showpiece) => showpiece.name
    :numbered(serial) => "{serial}"
  }
}

pub fn Choice.safe(self) -> Safe {
  match self {
    :showpiece(showpiece) => showpiece.safe()
    :numbered(serial) => workshop.make(serial)
  }
}

pub fn Choice.shelf(self) -> Text {
  match self {
    :showpiece(showpiece) => "Safe {Int(showpiece) + 1} of {Showpiece.all.size}"
    :numbered(_) => "From the workshop"
  }
}

pub fn Choice.title(self) -> Text {
  match self {
    :showpiece(showpiece) => showpiece.title
    :numbered(serial) => "Safe No. {serial}"
  }
}

pub fn Choice.lesson(self) -> Str {
  match self {
    :showpiece(showpiece) => showpiece.lesson()
    :numbered(_) =>
      "Made to order. Send this page’s address to a friend, and they’ll get the very same safe."
  }
}

pub fn Choice.treasure(self) -> Text {
  match self {
    :showpiece(showpiece) => showpiece.treasure
    :numbered(_) => "the key to another safe"
  }
}

// After the last showpiece, the workshop never runs out.
pub fn Choice.next(self) -> Choice {
  match self {
    :showpiece(showpiece) => {
      following = showpiece.next() else return :numbered(workshop.serial_for(7, 0))
      :showpiece(following)
    }
    :numbered(serial) => :numbered(workshop.serial_after(serial))
  }
}

test "a safe's code reads back" (choice: Choice) { expect Choice.parse(choice.code()) == choice }

expect ["", "2999", "8000", "5123x", "Orrery"].all(code => Choice.parse(code) is none)
expect Choice.showpiece(:queens_vault).next() == :numbered(7000)
expect Choice.numbered(4999).next() == :numbered(4000)
