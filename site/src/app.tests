import test_tabs { css, open_tab, wait }
import ./draw/handwriting { can_write }
import ./playing { breathe_until_crying, put }
import ./rules/dealer
import ./rules/names { part_name, tip_name, tube_name }

test "handwriting can be read as text" with test_tabs {
  expect open_tab("/").texts(css("h1")) == ["The First Breath"]
}

test "the handwriting has every letter that the trays need" {
  tray = dealer.tray(each(1..=10))
  expect can_write(tray.title) and can_write(tray.advice)
}

test "the fullest tray and the key fit on one screen" with test_tabs {
  (width, height) = each((360, 740), (900, 700), (1366, 640))
  tab = open_tab("/")
  tab.resize(width, height)
  tab.click(css("[role=tab]:nth-child(9)"))
  wait(1s)
  for box in tab.bounding_boxes(css(".drawing, .hollow, .key, [role=tab]")) {
    expect box.x >= 0.0 and box.x + box.width <= F64(width)
    expect box.y >= 0.0 and box.y + box.height <= F64(height)
  }
}

test "clicking about at random breaks nothing" with test_tabs {
  set_time_limit(120s)
  open_tab("/").run_random_steps(60)
}

test "a tray's answer can be put together by clicks, and ends in a cry" with test_tabs {
  set_time_limit(240s)
  number = each(4, 9, 10)
  answer = dealer.tray(number).answer
  tab = open_tab("/")
  tab.set_frame_rate(10)
  tab.click(css("[role=tab]:nth-child({number})"))
  wait(1s)
  var so_far = answer.cleared()
  for index, piece in answer.pieces {
    at = piece.at else continue
    place = if piece.part.is_for_tube() { tube_name(so_far, at) } else { tip_name(so_far, at) }
    put(tab, "Tray: {part_name(piece.part)}", place)
    so_far.move(index, at)
  }

  breathe_until_crying(tab)
}
