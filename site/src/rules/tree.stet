// The pencilled airways. A tube is known by the joint at its far end, and is as long as it's drawn.

pub const mouth = 0
pub const windpipe = 1

pub data Joint { parent: Int, x: Int, y: Int }

pub type Tree = pair | three | lopsided | four | five | six | seven

// Each joint's parent, x and y. A parent comes before its children, and the tips run from the left
// of the page, round the bottom, to the right.
fn layout(tree: Tree) -> List<(Int, Int, Int)> {
  match tree {
    :pair => [(0, 360, 20), (0, 360, 190), (1, 255, 300), (1, 465, 300)]
    :three => [
      (0, 360, 20), (0, 360, 160), (1, 235, 300), (1, 465, 245), (3, 480, 380), (3, 565, 265),
    ]
    :lopsided => [
      (0, 360, 20), (0, 360, 130), (1, 190, 400), (1, 450, 185), (3, 500, 290), (3, 540, 190),
    ]
    :four => [
      (0, 360, 20), (0, 360, 150), (1, 255, 235), (2, 165, 250), (2, 220, 410), (1, 465, 235),
      (5, 490, 390), (5, 560, 255),
    ]
    :five => [
      (0, 360, 20), (0, 360, 140), (1, 260, 220), (2, 175, 195), (2, 235, 330), (4, 150, 365),
      (4, 255, 420), (1, 470, 230), (7, 505, 415), (7, 560, 235),
    ]
    :six => [
      (0, 360, 20), (0, 360, 130), (1, 265, 205), (2, 180, 170), (2, 240, 315), (4, 140, 335),
      (4, 235, 420), (1, 455, 205), (7, 480, 320), (8, 470, 415), (8, 575, 360), (7, 570, 185),
    ]
    :seven => [
      (0, 360, 20), (0, 360, 130), (1, 275, 210), (2, 195, 215), (3, 165, 145), (3, 130, 260),
      (2, 255, 340), (6, 165, 400), (6, 270, 425), (1, 455, 205), (9, 485, 315), (10, 475, 420),
      (10, 580, 350), (9, 555, 180),
    ]
  }
}

pub fn Tree.joints(self) -> List<Joint> {
  claim result.size > windpipe + 1
  claim every branch in windpipe + 1..result.size { windpipe <= result[branch].parent < branch }

  layout(self).map(((parent, x, y)) => Joint { parent, x, y })
}

// The tubes that can be pinched or widened, which are all but the windpipe.
pub fn Tree.branches(self) -> List<Int> {
  List.filled_by(@joints().size - 2, i => windpipe + 1 + i)
}

// The ends that a sac can be clipped to.
pub fn Tree.tips(self) -> List<Int> {
  claim every tube: Int {
    result.has(tube)
      == (@branches().has(tube) and every joint in @joints() { joint.parent != tube })
  }

  claim every j in 0..result.size {
    every i in 0..j { result[i] < result[j] }
  }

  joints = @joints()
  @branches().filter(branch => not joints.any(joint => joint.parent == branch))
}

pub fn Tree.length(self, tube: Int) -> Int {
  joints = @joints()
  (end, start) = (joints[tube], joints[joints[tube].parent])
  ((end.x - start.x).pow(2) + (end.y - start.y).pow(2)).isqrt()
}

// The tips whose air goes through this tube.
pub fn Tree.tips_beyond(self, tube: Int) -> List<Int> {
  joints = @joints()
  @tips().filter(tip => {
    var at = tip
    while at > tube { at = joints[at].parent }
    at == tube
  })
}

pub fn Tree.letters_beyond(self, tube: Int) -> List<Text> {
  beyond = @tips_beyond(tube)
  var letters = List<Text>()
  for i, tip in @tips() {
    if beyond.has(tip) { letters.push("ABCDEFG"[i..i + 1]) }
  }

  letters
}

// The letters of the tips beyond a tube as they're written, such as "A" or "A, B and C".
pub fn Tree.letters(self, tube: Int) -> Text {
  var letters = @letters_beyond(tube)
  last = letters.pop() else panic("every tube leads to a tip")
  if letters.is_empty() { last } else { "{letters.join(", ")} and {last}" }
}
