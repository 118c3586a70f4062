import test_tabs { BrowserTab, css, open_tab, role, wait }
import ../rules/dealer
import ../rules/helpers { bare_pair }
import ../testing/opening { open_draft, open_saved }
import ../testing/playing { assemble, breathe_in, breathe_until_crying, turn_to }
import ../testing/reading { parts_shown, pressure, selected_tray }
import ../testing/screens { phone, resize_to }

with test_tabs

test "a tray that's left in mid-breath keeps its parts, and loses only the try" {
  tab = open_draft(1, bare_pair)
  breathe_in(tab)
  turn_to(tab, 3)
  wait(10s)
  turn_to(tab, 1)
  expect pressure(tab, "A") == 30 and tab.count(css(".notes li")) == 0
}

test "a part in the hand doesn't come along to another tray" {
  tab = open_tab("/")
  turn_to(tab, 9)
  tab.click("Tray: straw")
  expect tab.count(css(".offered")) == 12
  turn_to(tab, 1)
  expect tab.count(css(".offered")) == 0
}

test "the last tab is the first dealt tray that isn't solved" {
  tab = open_tab("/")
  tab.store(:local, "progress", `{"solved":[10,11]}`)
  turn_to(tab, 10)
  expect tab.texts(css("h2")) == ["Odds and ends"] and tab.texts(role(:tab)).last() == "Tray 12"
}

fn ways_on(tab: BrowserTab) -> List<Text> {
  labels: List<Text> = ["Earlier tray", "Later tray"]
  labels.filter(label => tab.is_visible(label))
}

test "a dealt tray that's solved can be turned back to, and is as it was left" {
  set_time_limit(120s)
  tab = open_saved([])
  turn_to(tab, 10)
  assemble(tab, dealer.tray(10).answer)
  expect ways_on(tab).is_empty()
  breathe_until_crying(tab)
  tab.click("Next tray")
  wait(1s)
  expect selected_tray(tab) == "Tray 11" and ways_on(tab) == ["Earlier tray"]
  tab.reload()
  expect selected_tray(tab) == "Tray 11" and ways_on(tab) == ["Earlier tray"]
  tab.click("Earlier tray")
  wait(1s)
  expect selected_tray(tab) == "Tray 10, solved" and ways_on(tab) == ["Later tray"]
  expect parts_shown(tab) == [
    "Tip A: middling sac", "Tip B: small sac", "Soap on B: 1 drop", "Tip C: small sac",
    "Soap on C: 1 drop", "Tip D: small sac", "Soap on D: 1 drop", "Tip E: middling sac",
  ]
}

// Tray 14 is past the first dealt tray that isn't solved.
test "Earlier and Later reach each dealt tray up to the first unsolved, and go no further either way" {
  set_time_limit(120s)
  tab = open_saved([("progress", `{"solved":[9,10,11,12,14]}`)])
  turn_to(tab, 9)
  expect ways_on(tab).is_empty()
  turn_to(tab, 10)
  for (button, numbers) in [("Earlier tray", [12, 11, 10]), ("Later tray", [11, 12, 13])] {
    for number in numbers {
      tab.click(button)
      wait(1s)
      expect selected_tray(tab) == "Tray {number}{if number < 13 { ", solved" } else { "" }}"
    }

    expect not tab.is_visible(button)
  }
}

test "Earlier and Later turn the page as a tab does, by mouse, keyboard or finger" {
  set_time_limit(120s)
  tab = open_saved([("progress", `{"solved":[10]}`), ("bookmark", "11")])
  means = each("mouse", "keyboard", "finger")
  if means == "finger" { resize_to(tab, phone) }
  for (button, arrival) in [("Earlier tray", "Tray 10, solved"), ("Later tray", "Tray 11")] {
    tab.click(css(".hollow:first-child"))
    expect tab.count(css(".offered")) > 0
    match means {
      "mouse" => tab.click(button)
      "keyboard" => tab.press_in(button, "enter")
      else => tab.tap(button)
    }

    expect tab.count(css(".turning .neighbours button", text: button)) == 1
    wait(1s)
    expect selected_tray(tab) == arrival and tab.count(css(".offered, .turning")) == 0
  }
}
