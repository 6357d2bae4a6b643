// These tests download the strip to print, and read its pixels.
import test_tabs { BrowserTab }
import ../helpers { download_strip, draw, load, navy, open_page, printed_color, red, scroll_to }
import ../rules/work { Work }
import ../testing/png { Picture }

with test_tabs

const white = "#ffffff"
const black = "#222222"

// How far down each dashed line is. A dash is 24 units of every 40.
fn dashed_lines(picture: Picture) -> List<Int> {
  List.filled_by(23, i => Int(40 * (i + 1))).filter(down => {
    [0, 1920, 3800].all(
      along => printed_color(picture, along + 12, down) == black
        and printed_color(picture, along + 32, down) != black
    )
  })
}

test "the dashes follow each cut, and those on the back meet those on the front when it's folded" {
  set_time_limit(120s)
  (band, on_front) = each(
    (Band { half_twists: 1 }, List<Int>()),
    (Band { half_twists: 0, cuts: [3] }, [120].list()),
    (Band { half_twists: 2, cuts: [11, 4] }, [160, 440].list()),
    (Band { half_twists: 3, cuts: [6, 10] }, [80, 240, 400].list()),
  )

  tab = open_page()
  load(tab, Work { band })
  expect dashed_lines(download_strip(tab)) == on_front + on_front.reversed().map(down => 960 - down)
}

test "the strip to print is an outline of the paper, with a gray line to fold along" {
  set_time_limit(120s)
  picture = download_strip(open_page())
  expect picture.width == 3030 and picture.height == 990
  for (along, down) in [(0, 240), (3840, 720), (1000, 0), (1000, 960)] {
    expect printed_color(picture, along, down) == black
  }

  expect [240, 480, 720].map(down => printed_color(picture, 1000, down))
    == [white, "#bbbbbb", white]
}

test "the printed ink is on the face and at the place where it was drawn" {
  set_time_limit(120s)
  tab = open_page()
  scroll_to(tab, 3600)
  draw(tab, [(0, 100), (600, 100)])
  scroll_to(tab, 3840 + 1000)
  tab.click("Red")
  draw(tab, [(-100, 60), (100, 60)])
  picture = download_strip(tab)

  // The navy line goes over the tape, and carries on at the start of the back.
  spots = [200, 1000, 3700]
  expect spots.map(along => printed_color(picture, along, 100)) == [white, white, navy]
  expect spots.map(along => printed_color(picture, along, 480 + 100)) == [navy, white, white]
  expect spots.map(along => printed_color(picture, along, 480 + 60)) == [white, red, white]
  for down in [60, 420, 900] { expect printed_color(picture, 1000, down) == white }
}

// The pixels along the middle of the second line of instructions.
fn instruction(tab: BrowserTab, band: Band) -> List<Text> {
  load(tab, Work { band })
  picture = download_strip(tab)
  List.filled_by(3840, along => printed_color(picture, along, -68))
}

test "the printed instructions change with the twists and the cuts" {
  set_time_limit(120s)
  tab = open_page()
  plain = instruction(tab, Band { half_twists: 2 })
  expect instruction(tab, Band { half_twists: 3 }) != plain
  expect instruction(tab, Band { half_twists: 2, cuts: [6] }) != plain
}
