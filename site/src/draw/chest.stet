// The faint outline of the lungs that are to be.
import ./anatomy

const lobe = "M318 92C312 20 215 8 140 58C52 118 8 290 14 440C17 520 30 556 70 548"
  + "C150 532 230 552 296 544C345 535 338 450 322 380C305 290 328 180 318 92Z"

const ribs = "M292 70Q190 60 112 136M290 150Q160 135 62 232M286 290Q150 240 38 338"
  + "M296 392Q160 350 32 440M304 484Q170 452 50 516"

const mirror = "translate({anatomy.width} 0) scale(-1 1)"

pub view Chest() {
  <clipPath id="chest"><path d={lobe}/><path d={lobe} transform={mirror}/></clipPath>
  <Half/>
  <g transform={mirror}><Half/></g>
}

view Half() {
  <path class="lobe" d={lobe}/>
  <path class="ribs" d={lobe} transform="rotate(0.7 170 300)"/>
  <path class="ribs" d={ribs}/>
}
