// Reads the labels that are painted on the flat strip.
import test_tabs { BrowserTab, css, role }
import ../testing/flat_strip { scroll_to, strip_pixel }
import ../testing/lettering { Patch }
import ../testing/tabs { open_page, settle }

with test_tabs

// In a tall window, the strip has a pixel for every two units of paper.
fn open_tall_page() -> BrowserTab {
  tab = open_page()
  tab.resize(1000, 1100)
  tab
}

// The labels to the left and the right of a tape that's in the middle of the strip.
fn tape_labels(tab: BrowserTab) -> List<Text?> {
  settle()
  [-170, 0].map(ahead => {
    (left, top) = strip_pixel(tab, ahead, -36)
    lettering.read(tab, css("#strip"), Patch { left, top, width: 85, height: 14 }, [
      "← front", "← back", "front →", "back →",
    ])
  })
}

test "the labels at the tape name the faces that meet there" {
  set_time_limit(120s)
  (twists, position, left, right) = each(
    ("1 half twist", 3600, "← front", "back →"),
    ("1 half twist", 7440, "← back", "front →"),
    ("2 half twists", 3600, "← front", "front →"),
    ("2 half twists", 7440, "← back", "back →"),
  )

  tab = open_tall_page()
  tab.click(twists)

  // The last step slides the paper, which keeps to the surface where the slider would jump faces.
  scroll_to(tab, position)
  tab.press_in("Roll", "right")
  expect tape_labels(tab) == [left, right]
}

fn guide_label(tab: BrowserTab, down: Int) -> Text? {
  settle()
  top = strip_pixel(tab, 0, down - 14).1
  lettering.read(tab, css("#strip"), Patch { left: 17.0, top, width: 36, height: 14 }, [
    "1/3", "1/2", "2/3",
  ])
}

test "a guide's label says how far down it would cut, on either face" {
  set_time_limit(120s)
  tab = open_tall_page()
  tab.click("0 half twists")
  tab.click("Scissors")
  for _ in 0..2 {
    expect [160, 240, 320].map(down => guide_label(tab, down)) == ["1/3", "1/2", "2/3"]
    tab.click("Turn over")
  }
}

// How many pixels wide the lettering above the paper is, between two places along the strip.
fn lettered_width(tab: BrowserTab, from: Int, to: Int) -> Int {
  (left, y) = strip_pixel(tab, from, -20)
  right = min(strip_pixel(tab, to, -20).0, tab.bounding_box(css("#strip")).width)
  lit = List.filled_by(max((right - max(left, 0.0)).to_int_clamped(), 0), i => {
    tab.color_at(css("#strip"), max(left, 0.0) + F64(i), y).a > 0
  })

  first = lit.find(true) else return 0
  (lit.find_last(true) else first) + 1 - first
}

test "at 1366 by 768, the strip has no scraps of labels at its ends, and its face is named" {
  tab = open_page()
  tab.resize(1366, 768)
  settle()
  expect lettered_width(tab, -1920, -1700) == 0 and lettered_width(tab, 1700, 1920) == 0
  expect tab.is_visible("Front")
}

test "as the tape slides off either end of the strip, each of its labels is whole or gone" {
  set_time_limit(120s)
  tab = open_tall_page()
  scroll_to(tab, 3840)
  settle()
  whole = [lettered_width(tab, -170, 0), lettered_width(tab, 0, 170)]
  var scraps = List<Text>(), shown = 0
  for way in [-1, 1] {
    // The strip ends 1000 from its middle.
    for distance in 840..=1160 by 40 {
      tape = way * distance
      scroll_to(tab, 3840 - tape)
      settle()
      for i, from in [tape - 170, tape] {
        width = lettered_width(tab, from, from + 170)
        if width > 0 { shown += 1 }
        if width > 0 and (width - whole[i]).abs() > 2 { scraps.push("{from}") }
      }
    }
  }

  expect scraps == []
  expect shown >= 10
}

fn face_said(tab: BrowserTab) -> List<Text> {
  tab.texts(role(:status)).filter(text => text is "Front" | "Back")
}

test "the face at the strip's middle is named, however the strip got there" {
  tab = open_page()
  scroll_to(tab, 3800)
  expect face_said(tab) == ["Front"]
  tab.press_in("Roll", "right")
  expect face_said(tab) == ["Back"]
  tab.click("Turn over")
  expect face_said(tab) == ["Front"]
  tab.click("2 half twists")
  tab.press("left")
  expect face_said(tab) == ["Front"]
  scroll_to(tab, 5000)
  expect face_said(tab) == ["Back"]
}

test "the face's name is beside the strip, and on the first screen" {
  (width, height) = each((1366, 768), (360, 720))
  tab = open_page()
  tab.resize(width, height)
  (name, strip) = (tab.bounding_box(css("*", text: "Front")), tab.bounding_box(css("#strip")))
  expect name.y <= strip.y + strip.height and strip.y <= name.y + name.height
  expect name.y + name.height <= F64(height)
}
