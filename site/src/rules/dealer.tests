expect tray(1).title == "Two sacs"
expect tray(9).title == "A pair of lungs"

test "a dealt tray is new, works, and has at least three parts to share out" {
  dealt = tray(each(10..30))
  expect dealt.title == "Odds and ends" and works(dealt.answer)
  expect dealt.answer.parts().count(part => not part.is_sac()) >= 3
}

test "a number always gives the same tray, and the next gives another" {
  expect tray(10) == tray(10) and tray(10) != tray(11)
}
