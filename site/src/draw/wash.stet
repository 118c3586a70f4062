// Pink watercolor, which spreads through the chest from each sac as its fluid drains.
import ../rules/sac { fluid_at_birth }
import ../rules/tree { Tree }
import ../rules/trial { Trial, last_step }
import ./anatomy
import ./pencil

pub view Wash(tree: Tree, trial: Trial) {
  live soaked = 0.7 + 1.1 * F64(trial.step) / F64(last_step)

  // Few sacs have further to spread than many.
  live reach = 330.0 / F64(trial.lungs.sacs.size + 1).sqrt()

  <g class="wash" clip-path="url(#chest)">
    for sac in trial.lungs.sacs key sac.tip {
      drained = 1.0 - F64(sac.fluid) / F64(fluid_at_birth(sac.size))
      <Blot tree={tree} tip={sac.tip} radius={@reach * @soaked * drained}/>
    }
  </g>
}

// Thin, ragged layers build up as wet paint does.
view Blot(tree: Tree, tip: Int, radius: F64) {
  live center = anatomy.tube(tree, tip).sac_center(30.0)

  <g transform="translate({@center.svg()}) scale({(radius / 100.0).to_fixed(3)})">
    for layer in 0..5 {
      <path
        d={pencil.blob(100.0 - 11.0 * F64(layer), tip * 7 + layer, roughness: 0.17, corners: 23)}
      />
    }
  </g>
}
