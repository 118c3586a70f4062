// What the page calls its parts and places.
import ./arrangement { Arrangement, Part }

pub fn part_name(part: Part) -> Text {
  match part {
    :sac(size) => "{size.name} sac"
    :drop => "soap"
    :peg => "peg"
    :straw => "straw"
  }
}

pub fn tip_name(arrangement: Arrangement, tip: Int) -> Text {
  sac = arrangement.sac_at(tip).map(size => part_name(:sac(size))) else "bare"
  "Tip {arrangement.tree.letters(tip)}: {sac}"
}

pub fn soap_name(arrangement: Arrangement, tip: Int) -> Text {
  "Soap on {arrangement.tree.letters(tip)}: {arrangement.drops_at(tip).with_noun("drop", "drops")}"
}

pub fn tube_name(arrangement: Arrangement, tube: Int) -> Text {
  bore = match arrangement.fitting_at(tube) {
    some(:peg) => "pinched"
    some(:straw) => "widened"
    else => "plain"
  }

  "Tube to {arrangement.tree.letters(tube)}: {bore}"
}
