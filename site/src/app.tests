import test_tabs { css, open_tab, wait }
import ./draw/handwriting { can_write }
import ./playing { breathe_until_crying, open_arranged }
import ./rules/dealer

test "handwriting can be read as text" with test_tabs {
  expect open_tab("/").texts(css("h1")) == ["The First Breath"]
}

test "the handwriting has every letter that the trays need" {
  tray = dealer.tray(each(1..=10))
  expect can_write(tray.title) and can_write(tray.advice)
}

test "the fullest tray and the key fit on one screen" with test_tabs {
  (width, height) = each((360, 740), (900, 700), (1366, 640))
  tab = open_tab("/")
  tab.resize(width, height)
  tab.click(css("[role=tab]:nth-child(9)"))
  wait(1s)
  for box in tab.bounding_boxes(css(".drawing, .hollow, .key, [role=tab]")) {
    expect box.x >= 0.0 and box.x + box.width <= F64(width)
    expect box.y >= 0.0 and box.y + box.height <= F64(height)
  }
}

test "clicking about at random breaks nothing" with test_tabs {
  set_time_limit(120s)
  open_tab("/").run_random_steps(60)
}

test "a tray's answer can be put together by clicks, and ends in a cry" with test_tabs {
  set_time_limit(240s)
  number = each(4, 9, 10)
  breathe_until_crying(open_arranged(number, dealer.tray(number).answer))
}
