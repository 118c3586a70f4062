// The sacs on their tips, each with its letter, its drops and its pressure.
import ../rules/blame { cause }
import ../rules/sac { Sac }
import ../rules/tree { Tree }
import ../rules/trial { Trial }
import ./anatomy { Tube }
import ./currents { faintest_flow }
import ./handwriting { Label }
import ./parts { Clip, Drop }
import ./pencil
import ./point { heading }
import ./pose { Pose, pose_of }
import ./spots { bare_tip_radius }

const letter_scale = 1.2

type Mood = calm | stealing | shivering | closed

fn mood(trial: Trial, i: Int) -> Mood {
  (sac, gain) = (trial.lungs.sacs[i], trial.lungs.gain(i))
  if trial.verdict is :lost(victim) and cause(trial, victim) == :emptied_into(sac.tip) {
    return :stealing
  }

  if sac.fluid > 0 or trial.verdict == :held { return :calm }
  if trial.verdict == :lost(i) { return :closed }
  if not trial.is_going_out() { return :calm }

  // Once a try is lost, the only thief is the one that its note blames.
  if gain >= faintest_flow and trial.verdict == :undecided { return :stealing }
  if gain < 0 and sac.fullness(trial.lungs.air[i]) < 700 { :shivering } else { :calm }
}

pub view Sacs(tree: Tree, trial: Trial) {
  live twigs = tree.tips().map(tip => (anatomy.tube(tree, tip), tree.letters(tip)))

  // The crossing runs behind the sacs, so only what's written outside one needs a patch.
  live is_crossed_out = trial.verdict is :lost(_)

  for (twig, letter) in @twigs key letter {
    <g data-letter={letter}>
      if trial.lungs.sacs.find_where(sac => sac.tip == twig.id) is some(i) {
        (sac, air) = (trial.lungs.sacs[i], trial.lungs.air[i])
        <AirSac
          twig={twig}
          pose={pose_of(tree, trial, i)}
          letter={letter}
          sac={sac}
          air={air}
          pressure={trial.lungs.pressure(i)}
          mood={mood(trial, i)}
          is_crossed_out={@is_crossed_out}
          gave_way={trial.verdict == :lost(i)}
        />
      } else {
        <g class="bare" transform="translate({twig.sac_center(bare_tip_radius).svg()})">
          <path class="dotted" d={pencil.blob(bare_tip_radius - 4.0, twig.id)}/>
          <Label text={letter} scale={letter_scale} has_patch={@is_crossed_out}/>
        </g>
      }
      <g transform={twig.placement(1.0)}><Clip/></g>
    </g>
  }
}

view AirSac(
  twig: Tube,
  pose: Pose,
  letter: Str,
  sac: Sac,
  air: Int,
  pressure: Int,
  mood: Mood,
  is_crossed_out: Bool,
  gave_way: Bool,
) {
  live radius = pose.radius
  live ahead = twig.direction(1.0)
  live letter_at = pose.soap_side.reflected(@ahead) * (@radius + 15.0)
  live wetness = F64(sac.fluid) / F64(max(air + sac.fluid, 1))

  <g class="sac {mood.name}" transform="translate({pose.center.svg()})">
    <g class="body">
      <Skin
        radius={@radius}
        seed={twig.id}
        drops={sac.drops}
        wetness={@wetness}
        is_crumpled={mood == :closed}
      />
    </g>
    <g class="pressure">
      number = "{(pressure + 50) / 100}"

      // A sac that gave way may be too small for its number, so that's written ahead of it.
      if gave_way {
        <g transform="translate({(@ahead * (@radius + 19.0)).svg()})">
          <Label text={number} scale={letter_scale} has_patch/>
        </g>
      } else {
        <Label text={number} scale={min(0.5 + @radius / 40.0, 1.4)}/>
      }
    </g>
    if mood == :stealing {
      <g
        class="accusation"
        transform="scale({min(@radius / 44.0, 1.0)}) translate(0 27) rotate(-6)"
      >
        <Label text="thief!"/>
      </g>
    }
    <g class="letter" transform="translate({@letter_at.svg()})">
      <Label text={letter} scale={letter_scale} has_patch={is_crossed_out}/>
    </g>
    for i, at in pose.drops key i {
      <g transform="translate({at.svg()})"><Drop/></g>
    }
  </g>
}

// `wetness` is the share of it that's fluid.
pub view Skin(
  radius: F64,
  seed: Int,
  drops: Int = 0,
  wetness: F64 = 1.0,
  is_crumpled: Bool = false,
) {
  live shape = if is_crumpled {
    pencil.blob(radius, seed, roughness: 0.4, corners: 19)
  } else {
    pencil.blob(radius, seed)
  }

  if drops > 0 {
    <path class="lining" d={@shape} stroke-width={4 + 3 * drops}/>
  }
  <path class={if wetness > 0.98 { "fluid" } else { "air" }} d={@shape}/>
  if 0.0 < wetness <= 0.98 { <path class="fluid" d={puddle(radius, wetness)}/> }
  <path class="skin" d={@shape}/>
  <path class="first-try" d={pencil.ring(radius + 1.0, seed)}/>
  <g transform="scale({radius.to_fixed(1)})">
    <path class="glint" d="M-.72-.25Q-.62-.62-.25-.72"/>
    <path class="shading" d="M.2.88L.36.66M.42.78L.6.5M.62.63L.76.36M.8.38L.87.16"/>
  </g>
}

// The bottom of a circle, up to this share of its height.
fn puddle(radius: F64, depth: F64) -> Text {
  shore = heading((1.0 - 2.0 * depth).asin()) * radius
  "M{shore.svg()}A{radius} {radius} 0 {if depth > 0.5 { 1 } else { 0 }} 1 {-shore.x} {shore.y}Z"
}
