// The windpipe and its branches, with whatever pinches or widens them.
import ../rules/arrangement { Arrangement }
import ./anatomy { Tube }
import ./parts { Peg, Straw }

pub view Branches(arrangement: Arrangement) {
  live tubes = anatomy.tubes(arrangement.tree)
  live tips = arrangement.tree.tips()

  // The walls all go down first, so that the insides cover any that cross at a fork.
  for tube in @tubes {
    fitting = arrangement.fitting_at(tube.id)
    <path class="first-try" d={tube.outline(fitting, seed: 7)} transform="translate(2.5 1)"/>
    <path class="wall" d={tube.outline(fitting)}/>
    if not @tips.has(tube.id) { <Fork tube={tube} class="wall"/> }
  }
  for tube in @tubes {
    <path class="inside" d={tube.outline(arrangement.fitting_at(tube.id))}/>
    if not @tips.has(tube.id) { <Fork tube={tube} class="inside"/> }
  }
  for tube in @tubes {
    match arrangement.fitting_at(tube.id) {
      some(:peg) => <g transform="{tube.placement(0.5)} rotate(90) translate(-11 0)"><Peg/></g>
      some(:straw) => <g transform={tube.placement(0.5)}><Straw/></g>
      else => <path class="gristle" d={gristle(tube)}/>
    }
  }
  <ellipse class="mouth" cx={@tubes[0].start.x} cy={@tubes[0].start.y} rx="18.5" ry="6"/>
}

view Fork(tube: Tube, ...circle) {
  <circle cx={tube.end.x} cy={tube.end.y} r={tube.radius_at(1.0, none)} .../>
}

// The rings of cartilage along a tube.
fn gristle(tube: Tube) -> Text {
  count = ((tube.end - tube.start).length() / 12.0).to_int_clamped(1, 40)
  var path = ""
  for i in 1..count {
    t = F64(i) / F64(count)
    (middle, ahead) = (tube.at(t), tube.direction(t) * tube.radius_at(t, none))
    (from, to) = (middle + ahead.across(), middle - ahead.across() * 0.6)
    path.add("M{from.svg()}Q{(middle + ahead * 0.5).svg()} {(to + ahead * 0.15).svg()}")
  }

  path
}
