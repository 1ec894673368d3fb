import test_tabs { css, wait }
import ./player { Score, open_game, predict, score, shared_code, unfold, verdict, whelp }

with test_tabs

const notice = "That link doesn't name a strip, so here's a new one."

test "a link that names no strip says so, once" {
  query = each(
    "strip=drake-3.",
    "strip=dragon--1",
    "strip=",
    "strip",
    "strip=%ff",
    "strip=a&strip=b",
    `strip=\&a=\ b#\ c`,
  )
  tab = open_game("/?{query}")
  expect tab.is_visible(notice) and not tab.address().contains("strip")
  tab.reload()
  expect not tab.is_visible(notice)
}

test "a good link, or an address with no strip, gets no notice and is left as it is" {
  address = each("/?strip=drake-3", "/", "/?stripe=drake-3.")
  tab = open_game(address)
  expect not tab.is_visible(notice) and tab.address() == address
}

test "a number with zeros in front names the same strip, which still has just one first try" {
  tab = open_game("/?strip=whelp-002")
  expect not tab.is_visible(notice)
  tab.click("Share")
  expect (tab.copied() else "").ends_with("?strip=whelp-2")
  predict(tab, "D", [2, 3, 6])
  unfold(tab)
  expect verdict(tab)[0] == "You saw it coming"
  tab.visit(whelp)
  predict(tab, "D", [2, 3, 6])
  unfold(tab)
  expect verdict(tab)[0] == "That's the one"
  expect score(tab) == Score { stars: [0, 1, 0, 0, 0], streak: 1, best: 1 }
}

test "a link that names no strip gets an easy one" {
  tab = open_game("/?strip=kitten-x")
  expect tab.count(css(".step")) == 5
}

test "a damaged link deals at the saved level, and keeps the rest of its address" {
  tab = open_game("/")
  tab.click("Wyvern")
  tab.visit("/?from=ann&strip=drake-3.&to=bo#top")
  expect shared_code(tab).starts_with("wyvern-") and tab.address() == "/?from=ann&to=bo#top"
}

test "the notice stays until it's dismissed or another strip is dealt" {
  tab = open_game("/?strip=")
  predict(tab, "A", [1, 2])
  unfold(tab)
  wait(10m)
  for mode in ["Fold your own", "Puzzles"] {
    tab.click(mode)
    expect tab.is_visible(notice)
  }

  code = shared_code(tab)
  button = each(css(".alert button"), "New strip", "Drake", "Next strip")
  tab.click(button)
  expect not tab.is_visible(notice)
  expect (shared_code(tab) == code) == (button == css(".alert button"))
}

test "the notice fits a phone" {
  tab = open_game("/?strip=")
  tab.resize(340, 640)
  expect tab.is_visible(notice) and not tab.overflows_horizontally(css("html, .alert"))
}
