// The cabinet's twelve safes, in the order that they teach the game.
import ./safe { Safe }
import ./train { Train, Wheel }

pub table Showpiece | title: Str           | treasure: Str {
  music_box         | "The Music Box"      | "a silver tune"
  tea_caddy         | "The Tea Caddy"      | "the last leaf of summer"
  writing_case      | "The Writing Case"   | "a phoenix quill"
  lantern           | "The Lantern"        | "a flame that never fades"
  looking_glass     | "The Looking Glass"  | "a piece of the moon"
  herbarium         | "The Herbarium"      | "a winter rose"
  orrery            | "The Orrery"         | "a spare planet"
  sleeping_cat      | "The Sleeping Cat"   | "one of nine lives"
  sea_chest         | "The Sea Chest"      | "a shell that holds the tide"
  clock_tower       | "The Clock Tower"    | "a lost hour"
  dragons_purse     | "The Dragon’s Purse" | "a stone of frozen fire"
  queens_vault      | "The Queen’s Vault"  | "the glass crown"
}

pub fn Showpiece.next(self) -> Showpiece? { Showpiece.all.get(Int(self) + 1) }

pub fn Showpiece.lesson(self) -> Str {
  match self {
    :music_box => "Line up every notch under the golden bar. Turn the dial clockwise, and watch each pin cross its slot and pick up its wheel."
    :tea_caddy => "Set B first, then turn back for A. B stays put until its pin has crossed the whole slot. Only changes of direction count against you."
    :writing_case => "Work from the far end toward the dial, with each turn shorter than the last."
    :lantern =>
      "It matters which way you set off. Choose well, and two wheels fall into place together."
    :looking_glass => "A crossed belt reverses its wheel, and every wheel that comes after it."
    :herbarium => "The train branches. The farthest wheel is the one with the most slack behind it, however few belts away it is."
    :orrery => "A small wheel laps a large one. Going round once more is free, and changes how the others fall."
    :sleeping_cat => "Two wheels are set already. Try not to wake them."
    :sea_chest => "The nearest way to set the farthest wheel may leave the rest out of reach."
    :clock_tower =>
      "Look for a turn that sets one wheel and leaves the next just a little past its mark."
    :dragons_purse => "Seven wheels in five turns, so some turns have to do double duty."
    :queens_vault =>
      "The glassmaker’s masterpiece. There’s nothing hidden, and nothing more to learn."
  }
}

fn mounted(take sockets: List<Int>, take wheels: List<Wheel>) -> Safe {
  Safe { train: Train { wheels }, sockets }
}

pub fn Showpiece.safe(self) -> Safe {
  match self {
    :music_box => mounted(
      [1, 0, 2],
      [
        Wheel { size: 12, slack: 0, position: 2 },
        Wheel { driver: 0, size: 12, slack: 3, pin: 1, position: 4 },
        Wheel { driver: 1, size: 12, slack: 4, pin: 2, position: 6 },
      ],
    )
    :tea_caddy => mounted(
      [1, 0],
      [
        Wheel { size: 12, slack: 0, position: 9 },
        Wheel { driver: 0, size: 12, slack: 6, pin: 3, position: 10 },
      ],
    )
    :writing_case => mounted(
      [1, 2, 0],
      [
        Wheel { size: 12, slack: 0, position: 8 },
        Wheel { driver: 0, size: 12, slack: 4, pin: 2, position: 9 },
        Wheel { driver: 1, size: 12, slack: 4, position: 11 },
      ],
    )
    :lantern => mounted(
      [1, 0, 2, 3],
      [
        Wheel { size: 12, slack: 0, position: 1 },
        Wheel { driver: 0, size: 12, slack: 3, pin: 1, position: 2 },
        Wheel { driver: 1, size: 12, slack: 5, pin: 5, position: 10 },
        Wheel { driver: 2, size: 12, slack: 4, pin: 4, position: 6 },
      ],
    )
    :looking_glass => mounted(
      [1, 0, 2],
      [
        Wheel { size: 12, slack: 0, position: 4 },
        Wheel { driver: 0, is_reversed: true, size: 12, slack: 4, pin: 2, position: 9 },
        Wheel { driver: 1, size: 12, slack: 7, pin: 3, position: 7 },
      ],
    )
    :herbarium => mounted(
      [1, 2, 0, 3, 4],
      [
        Wheel { size: 12, slack: 0, position: 9 },
        Wheel { driver: 0, size: 12, slack: 5, pin: 1, position: 11 },
        Wheel { driver: 1, size: 12, slack: 7, pin: 4, position: 10 },
        Wheel { driver: 1, size: 12, slack: 3, pin: 3, position: 8 },
        Wheel { driver: 3, size: 12, slack: 2, pin: 1, position: 9 },
      ],
    )
    :orrery => mounted(
      [1, 0, 2],
      [
        Wheel { size: 12, slack: 0, position: 3 },
        Wheel { driver: 0, size: 12, slack: 5, pin: 4, position: 2 },
        Wheel { driver: 0, size: 8, slack: 4, pin: 3, position: 2 },
      ],
    )
    :sleeping_cat => mounted(
      [1, 2, 3, 0, 4],
      [
        Wheel { size: 16, slack: 0, position: 12 },
        Wheel { driver: 0, size: 16, slack: 7, pin: 2, position: 14 },
        Wheel { driver: 0, size: 8, slack: 5, pin: 2, position: 5 },
        Wheel { driver: 1, is_reversed: true, size: 12, slack: 3, pin: 3, position: 0 },
        Wheel { driver: 2, size: 12, slack: 7, pin: 1, position: 0 },
      ],
    )
    :sea_chest => mounted(
      [3, 2, 4, 1, 0],
      [
        Wheel { size: 8, slack: 0, position: 3 },
        Wheel { driver: 0, size: 16, slack: 5, pin: 4, position: 3 },
        Wheel { driver: 1, is_reversed: true, size: 16, slack: 5, pin: 3, position: 13 },
        Wheel { driver: 1, size: 12, slack: 2, pin: 2, position: 5 },
        Wheel { driver: 3, is_reversed: true, size: 8, slack: 2, pin: 2, position: 5 },
      ],
    )
    :clock_tower => mounted(
      [3, 1, 5, 0, 4, 2],
      [
        Wheel { size: 12, slack: 0, position: 9 },
        Wheel { driver: 0, is_reversed: true, size: 8, slack: 3, pin: 1, position: 4 },
        Wheel { driver: 0, size: 12, slack: 4, pin: 2, position: 8 },
        Wheel { driver: 1, size: 12, slack: 3, pin: 3, position: 3 },
        Wheel { driver: 2, is_reversed: true, size: 8, slack: 5, pin: 5, position: 1 },
        Wheel { driver: 3, size: 12, slack: 5, pin: 5, position: 1 },
      ],
    )
    :dragons_purse => mounted(
      [3, 1, 5, 0, 2, 4, 6],
      [
        Wheel { size: 12, slack: 0, position: 6 },
        Wheel { driver: 0, size: 12, slack: 8, pin: 4, position: 6 },
        Wheel { driver: 0, is_reversed: true, size: 12, slack: 5, pin: 1, position: 7 },
        Wheel { driver: 1, is_reversed: true, size: 12, slack: 5, pin: 3, position: 4 },
        Wheel { driver: 1, size: 12, slack: 2, position: 7 },
        Wheel { driver: 2, size: 8, slack: 2, pin: 2, position: 3 },
        Wheel { driver: 2, is_reversed: true, size: 16, slack: 7, pin: 2, position: 15 },
      ],
    )
    :queens_vault => mounted(
      [3, 2, 5, 1, 0, 4, 6],
      [
        Wheel { size: 12, slack: 0, position: 4 },
        Wheel { driver: 0, is_reversed: true, size: 8, slack: 3, pin: 3, position: 6 },
        Wheel { driver: 0, size: 8, slack: 5, pin: 2, position: 1 },
        Wheel { driver: 1, size: 8, slack: 5, pin: 2, position: 5 },
        Wheel { driver: 3, is_reversed: true, size: 8, slack: 4, position: 5 },
        Wheel { driver: 2, is_reversed: true, size: 16, slack: 8, pin: 7, position: 10 },
        Wheel { driver: 5, size: 12, slack: 6, pin: 2, position: 6 },
      ],
    )
  }
}
