import test_tabs { css }
import ../testing/flat_strip { draw, strip_color }
import ../testing/palette { navy }
import ../testing/printed { download_file }
import ../testing/tabs { headline, ink_shares, open_page }

with test_tabs

test "a first visit opens on the sea, and a cut at a third leaves ink on both loops" {
  tab = open_page(is_blank: false)
  expect headline(tab) == "1 loop with 1 side"

  // This is the eye of the first fish past the middle of the strip.
  expect strip_color(tab, 612, 230) == navy
  tab.click("Scissors")
  tab.click("Cut at a third")

  // README.md gives this as its example.
  expect headline(tab) == "2 linked loops"
  expect tab.texts(css(".loop h3, .facts li:first-child"))
    == ["Pink loop", "2 sides", "Blue loop", "1 side"]
  expect ink_shares(tab) == ["69% of the ink", "31% of the ink"]
}

test "each example has the twist that it names, and leaves ink on every loop" {
  (name, twist, loops) = each(
    ("Hearts and stars, with a full twist", "2 half twists", 2),
    ("A vine, with three half twists", "3 half twists", 1),
  )

  tab = open_page()
  tab.click("Examples")
  tab.click(name)
  expect tab.attribute(twist, "aria-pressed") == "true"
  tab.click("Cut down the middle")
  expect ink_shares(tab).size == loops and not ink_shares(tab).has("no ink")
}

test "an example replaces the work, and Undo brings the work back" {
  tab = open_page()
  draw(tab, [(-200, 220), (200, 220)])
  tab.click("Examples")
  tab.click("Hearts and stars, with a full twist")
  expect strip_color(tab, 0, 220) != navy
  tab.click("Cut down the middle")
  expect headline(tab) == "2 linked loops"
  tab.click("Undo")
  tab.click("Undo")
  expect strip_color(tab, 0, 220) == navy
}

test "the strip to print is downloaded as a picture" {
  tab = open_page()
  file = download_file(tab)
  expect tab.downloads().size == 1
  expect file.name == "twisted-loop.png" and file.body[1..4] == "PNG".bytes
}

test "the help lists the keys, which do nothing to the paper while it's open" {
  tab = open_page()
  tab.click("How it works")
  tab.click("Keys")
  expect tab.has_text(css("dl.shortcuts"), "Turn over")
  tab.press("s")
  tab.click("Back to the paper")
  expect tab.attribute("Pen", "aria-pressed") == "true"
  tab.press("s")
  expect tab.attribute("Scissors", "aria-pressed") == "true"
}

test "the help explains sending and guessing" {
  tab = open_page()
  tab.click("How it works")
  expect tab.texts(css(".help li strong"))[4..] == ["Send.", "Guess."]
}

test "the help says that changes to a link are kept apart, and that only one of each is kept" {
  tab = open_page()
  tab.click("How it works")
  expect tab.has_text(css(".help ol"), "as My changes to a link. Only one of each is kept.")
}

test "the help mentions the printed strip's colors and its key" {
  tab = open_page()
  tab.click("How it works")
  expect tab.has_text(css(".help ol"), "printed in the same colors, with a key")
}

test "the help opens at its top on a small phone" {
  tab = open_page()
  tab.resize(360, 640)
  tab.click("How it works")
  expect tab.bounding_box(css("#help-title")).y >= tab.bounding_box(css(".help")).y
}
