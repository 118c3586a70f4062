// The notebook as it lies open.
import ./rules/leaf { Leaf }
import ./rules/trays { lessons }

pub var leaf = Leaf(lessons[0])

pub fn move(piece: Int, to: Int?) { @leaf.move(piece, to) }
