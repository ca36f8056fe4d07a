import test_tabs { BrowserTab, css, wait }
import ./goods { Good }
import ./helpers { advised, alone, contest, dock, idle, pass_days, resume }

with test_tabs

test "a season that's played well ends with the player at the center" {
  diary = advised(alone(7, :stone), 20)
  port = diary.replay().port
  tab = resume(diary)
  stones = port.cargo_of(:player).count(:stone)
  expect tab.is_visible("The center is yours") and tab.count(css(".heap .token")) == stones

  for good in Good.all {
    drawn = tab.count(css(".held .good-{good.name}, .locker .good-{good.name}"))
    expect drawn == port.cargo_of(:player).count(good)
  }

  // Each item counts once, and once more for each alien that trusts it.
  trusted = port.aliens.filter_map(alien => alien.memory.trusted())
  fortune =
    port.cargo_of(:player).total() + trusted.sum(good => Int(port.cargo_of(:player).count(good)))
  expect tab.is_visible("With a fortune of {fortune}, you leave as a")
  expect tab.texts(css(".fortune")) == ["{fortune}"]
  expect tab.texts(css(".ledger li"))[0]
    == "{stones} humming stones worth {1 + trusted.count(it => it == :stone)} each"
  expect tab.texts(css("tbody tr:first-child td"))
    == ["You", "{fortune}", "{stones}", "–", "–", "–", "{port.cargo_of(:player).total()}"]
}

test "an idle season ends after day 20, with an alien at the center" {
  tab = resume(idle(alone(1), 19))
  expect tab.is_visible("Day 20 of 20")
  pass_days(tab, 1)
  expect tab.is_visible("Zizz holds the center") and tab.is_visible("Stowaway")
  expect tab.is_visible("The port pays in sparks. Zizz has 5, and you have 0.")
  expect not tab.is_visible("End the day") and not tab.is_visible("Rent a locker")

  tab.click("Play again")
  tab.click("Dock with spores")
  expect tab.is_visible("Day 1 of 20") and tab.value("You're backing") == "spore"
}

test "nobody wins in a port that couldn't agree" {
  tab = resume(idle(alone(31), 20))
  expect tab.texts(css(".ending h2")) == ["Still no money"] and tab.count(css(".rays")) == 0
}

test "the replay runs from the arrival, and stops when the slider is moved" {
  tab = resume(idle(alone(1), 20))
  expect tab.is_visible("Sparks are money")
  tab.click("Replay")
  expect tab.is_visible("On arrival") and tab.is_visible("Nothing is money yet")
  wait(1300ms)
  expect tab.is_visible("After day 2")

  tab.type("Days since you docked", "19")
  wait(2s)
  expect tab.is_visible("After day 19") and tab.is_visible("Sparks are money")
}

test "a deal can still be made on the last day" {
  tab = resume(advised(alone(7, :stone), 19))
  tab.click(css("[role=tab]:nth-child(2)"))
  tab.click(css("li:first-child > button.deal"))
  expect tab.is_visible("Day 20 of 20") and tab.is_visible("2 deals left")
}

test "whoever leads as the last market closes has won" {
  tab = resume(advised(alone(299, :stone), 20))
  expect tab.texts(css(".ending h2")) == ["The center is yours"]
  expect tab.is_visible("The port pays in humming stones, and you have 6. That's more than anyone.")
  expect tab.is_visible("With a fortune of 83, you leave as a")

  // The replay's last picture is of the same moment.
  tab.click("Replay")
  wait(13s)
  expect tab.is_visible("After day 20")
  tab.press_in(css(".berth[aria-label^=Dromm]"), "enter")
  expect tab.count(css(".hold [aria-label='4 humming stones']")) == 1
}

test "the last day has no rent, even for a locker that's rented that day" {
  tab = resume(idle(alone(1), 19))
  for _ in 0..2 { tab.click("Rent a locker") }
  pass_days(tab, 1)
  expect tab.is_visible("With a fortune of 5, you leave as a")
  expect tab.count(css(".held .good-shell")) == 3 and tab.count(css(".held .good-bone")) == 2
  expect tab.is_visible("The port pays in sparks. Zizz has 5, and you have 0.")
}

// Who holds the center, the counts, the player's fortune and the rival's.
fn outcome(tab: BrowserTab) -> List<Text> {
  tab.texts(css(".ending h2, .ending p, .rank small:first-child"))
}

test "the ending gives the player's rank, and the fortune that the next one takes" {
  set_time_limit(120s)
  tab = dock("7")
  pass_days(tab, 20)
  expect outcome(tab) == [
    "Nib holds the center",
    "The port pays in moon eggs. Nib has 6, and you have 0.",
    "With a fortune of 5, you leave as a",
  ]

  expect tab.is_visible("Stowaway") and tab.is_visible("A Peddler would have 30.")
}

test "the rival takes the center from a player who does nothing" {
  expect outcome(resume(idle(contest(7), 20))) == [
    "The rival holds the center",
    "The port pays in spores. The rival has 16, and you have 0.",
    "With a fortune of 5, you leave as a",
    "The rival leaves with a fortune of 214.",
  ]
}

test "a player who wins is told how the rival did" {
  expect outcome(resume(advised(contest(1), 20))) == [
    "The center is yours",
    "The port pays in shells, and you have 19. That's more than anyone. The rival has 2.",
    "With a fortune of 251, you leave as a",
    "The rival leaves with a fortune of 34.",
  ]
}

test "a tie with the rival goes to the rival, even though the player is richer" {
  diary = advised(contest(100, :spore), 20)
  expect diary.replay().port.aliens.map(alien => alien.hold.count(:stone)).max() == 4
  expect outcome(resume(diary)) == [
    "The rival holds the center",
    "The port pays in humming stones. The rival has 8, and you have 8. A tie with you goes to the rival.",
    "With a fortune of 110, you leave as a",
    "The rival leaves with a fortune of 107.",
  ]
}

test "a tie between the rival and an alien goes to the alien" {
  expect outcome(resume(advised(contest(265, :stone), 20)))[..2] == [
    "Vee holds the center",
    "The port pays in shells. Vee has 9, the rival has 9, and you have 3. A tie goes to the alien.",
  ]
}

test "the ending of a game alone doesn't speak of a rival" {
  tab = resume(each(advised(alone(299, :stone), 20), idle(alone(1), 20)))
  expect outcome(tab).size == 3 and not tab.has_text(css("main"), "rival")
}

test "both fortunes are given, even if there's no money" {
  diary = idle(contest(5), 20)
  port = diary.replay().port
  trusted = port.aliens.filter_map(alien => alien.memory.trusted())
  fortunes = [port.cargo_of(:player), port.cargo_of(:rival)].map(
    cargo => cargo.total() + trusted.sum(good => Int(cargo.count(good)))
  )

  shown = outcome(resume(diary))
  expect shown[0] == "Still no money"
    and shown[2..] == [
      "With a fortune of {fortunes[0]}, you leave as a",
      "The rival leaves with a fortune of {fortunes[1]}.",
    ]
}
