// Writes words in pencil. The plain text is there too, for screen readers and for searching.
import ./glyphs { glyph }
import ./pencil { wobble }

const units_per_em = 19.0

data Letter { path: Text, placement: Text }
data Word { letters: List<Letter> = [], width: F64 = 0.0 }

pub fn can_write(text: Str) -> Bool {
  for letter in text.chars {
    if letter != ' ' and glyph(letter) is none { return false }
  }

  true
}

// Each letter leans and strays a little, so that no two look quite alike.
fn spell(text: Str, seed: Int) -> Word {
  var word = Word {}
  for letter in text.chars {
    (width, path) = glyph(letter) else panic("the handwriting lacks a letter")
    at = seed + word.letters.size * 3
    (rise, lean) = (wobble(at) * 0.5, wobble(at + 1) * 3.0 - 6.0)
    placement = "translate({(word.width - lean * 0.2).to_fixed(1)} {rise.to_fixed(1)})"
      + " skewX({lean.to_fixed(0)})"
    word.letters.push(Letter { path, placement })
    word.width += width + 0.3
  }

  word
}

view Strokes(word: Word) {
  for i, letter in word.letters key i {
    <path d={letter.path} transform={letter.placement}/>
  }
}

// Text in HTML. Each word is a picture of its own, so that lines wrap as usual.
pub view Hand(text: Str) {
  live words = text.words().list()

  <span class="hand">
    <span class="sr-only">{text}</span>
    for i, letters in @words key "{i} {letters}" {
      word = spell(letters, i * 17)
      <svg
        aria-hidden="true"
        viewBox="0 0 {word.width} 23"
        style.width="{word.width / units_per_em}em"
        style.animation-delay="{i * 45}ms"
      >
        <Strokes word={word}/>
      </svg>
    }
  </span>
}

// One word in a drawing, centered on the origin. A patch rubs out whatever is behind it.
pub view Label(text: Str, scale: F64 = 1.0, has_patch: Bool = false) {
  live word = spell(text, 0)

  <g class="label" data-text={text} transform="scale({scale}) translate({-@word.width / 2.0} -9.5)">
    if has_patch {
      <rect class="patch" x="-4" y="-1.5" width={@word.width + 8.0} height="21" rx="9"/>
    }
    <Strokes word={@word}/>
  </g>
}

expect can_write("The quick brown fox jumps over a lazy dog's 1234567890, doesn't it?")
expect not can_write("café")
expect spell("ill", 0).width.is_near(3.8 + 4.0 + 4.0 + 0.9, 0.001)
