// The small parts, each drawn round the origin.

pub view Drop() {
  <g class="drop">
    <path class="soap" d="M0-12C3-6 8-1 8 4A8 7.5 0 0 1-8 4C-8-1-3-6 0-12Z"/>
    <path class="glint" d="M-4 3q0 3.5 3 4.5"/>
  </g>
}

pub view Peg() {
  <g class="peg">
    <path class="wood" d="M-24-12L2-8 22-7Q25-3 22-1H15Q11-5 7-1H-3L-25-7Z"/>
    <path class="wood" d="M-24 12L2 8 22 7Q25 3 22 1H15Q11 5 7 1H-3L-25 7Z"/>
    <circle class="steel" cx="-3" r="3.5"/>
  </g>
}

pub view Straw() {
  <g class="straw">
    <path class="reed" d="M-21-10H21Q25 0 21 10H-21Q-25 0-21-10Z"/>
    <path class="stripes" d="M-17 8l7-16M-4 8l7-16M9 8l7-16"/>
  </g>
}

// It holds a sac to its tube, or keeps a bare tip shut.
pub view Clip() {
  <rect class="steel" x="-5" y="-10.5" width="7" height="21" rx="2.5"/>
}
