// The sacs on their tips, each with its letter, its drops and its pressure.
import ../rules/lungs { Lungs }
import ../rules/sac { Sac }
import ../rules/tree { Tree }
import ./anatomy { Tube }
import ./handwriting { Label }
import ./parts { Clip, Drop }
import ./pencil
import ./point { heading }
import ./spots { bare_tip_radius, soap_side }

pub view Sacs(tree: Tree, lungs: Lungs) {
  live twigs = tree.tips().map(tip => anatomy.tube(tree, tip))

  for twig in @twigs {
    letter = tree.letters(twig.id)
    <g data-letter={letter}>
      if lungs.sacs.find_where(sac => sac.tip == twig.id) is some(i) {
        <AirSac tree={tree} twig={twig} letter={letter} sac={lungs.sacs[i]} air={lungs.air[i]}/>
      } else {
        <g class="bare" transform="translate({twig.sac_center(bare_tip_radius).svg()})">
          <path class="dotted" d={pencil.blob(bare_tip_radius - 4.0, twig.id)}/>
          <Label text={letter} scale={1.2}/>
        </g>
      }
      <g transform={twig.placement(1.0)}><Clip/></g>
    </g>
  }
}

view AirSac(tree: Tree, twig: Tube, letter: Str, sac: Sac, air: Int) {
  live radius = anatomy.sac_radius(tree, air + sac.fluid)
  live side = soap_side(twig)

  <g class="sac" transform="translate({twig.sac_center(@radius).svg()})">
    <Skin radius={@radius} seed={twig.id} drops={sac.drops}/>
    <g class="pressure"><Label text="{(sac.pressure(air) + 50) / 100}" scale={1.25}/></g>
    <g
      class="letter"
      transform="translate({(@side.reflected(twig.direction(1.0)) * (@radius + 15.0)).svg()})"
    >
      <Label text={letter} scale={1.1}/>
    </g>
    for drop in 0..sac.drops {
      turn = (F64(drop) - F64(sac.drops - 1) / 2.0) * 17.0 / (@radius + 9.0)
      <g transform="translate({(heading(@side.angle() + turn) * (@radius + 9.0)).svg()})">
        <Drop/>
      </g>
    }
  </g>
}

pub view Skin(radius: F64, seed: Int, drops: Int = 0) {
  live shape = pencil.blob(radius, seed)

  <path class="fluid" d={@shape}/>
  if drops > 0 {
    <path
      class="lining"
      d={pencil.blob(radius - 1.5 * F64(drops), seed)}
      stroke-width={1.5 + 2.0 * F64(drops)}
    />
  }
  <path class="skin" d={@shape}/>
  <path class="first-try" d={pencil.ring(radius + 1.0, seed)}/>
  <path class="glint" d="M-.72-.25Q-.62-.62-.25-.72" transform="scale({radius.to_fixed(1)})"/>
}
