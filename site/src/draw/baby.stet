// The baby sleeps through every failed try, and only wakes to cry.
import ./handwriting { Label }
import ./pencil

pub view Baby(is_crying: Bool, ...svg) {
  <svg
    viewBox="0 0 250 110"
    role="img"
    aria-label={if is_crying { "The baby, pink and roaring" } else { "The baby, safe and asleep" }}
    ...
  >
    <g class.crying={is_crying}>
      <path
        class="blanket"
        d="M84 38C120 26 190 40 222 64C238 80 222 99 190 100H78C20 104 8 62 30 34C44 16 72 18 84 38Z"
      />
      <path
        class="fold"
        d="M100 38Q122 76 172 99M104 92Q120 84 130 73M160 44Q178 62 184 84M196 56Q206 70 206 86"
      />
      if is_crying {
        <path
          class="skin fist"
          d="M112 58L118 26C110 14 130 6 135 18Q137 25 131 29L128 62Q119 66 112 58Z"
        />
      } else {
        <path class="skin" d="M101 72C96 60 114 55 118 66C120 76 106 81 101 72Z"/>
      }
      <g transform="translate(64 60) rotate(-24)"><Face is_crying={is_crying}/></g>
    </g>
    if not is_crying {
      <g transform="translate(108 20)"><Label text="z"/></g>
      <g transform="translate(123 10)"><Label text="z" scale={1.4}/></g>
    }
  </svg>
}

view Face(is_crying: Bool) {
  <path class="skin" d={pencil.blob(32.0, 5, roughness: 0.02)}/>
  <path d="M-3-31C-10-22 2-16 5-22Q6-27 0-26M-12-29q-3 4-2 8M11-30q4 3 4 7M-2 6q2 2 4 0"/>
  <circle class="cheek" cx="-19" cy="10" r="6"/>
  <circle class="cheek" cx="19" cy="10" r="6"/>
  if is_crying {
    <path d="M-19-7l10 5-10 3M19-7l-10 5 10 3"/>
    <path class="mouth" d="M-10 21C-11 7 11 7 10 21Q0 30-10 21Z"/>
  } else {
    <path d="M-19-2q5 5 11 0M8-2q6 5 11 0M-5 16q5 4 10 0"/>
  }
}
