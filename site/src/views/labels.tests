// Reads the labels that are painted on the flat strip.
import test_tabs { BrowserTab, css }
import ../helpers { open_page, scroll_to, settle, strip_pixel }
import ../testing/lettering { Patch }

with test_tabs

// In a tall window, the strip has a pixel for every two units of paper.
fn open_tall_page() -> BrowserTab {
  tab = open_page()
  tab.resize(1000, 1100)
  tab
}

// The labels to the left and the right of a tape that's in the middle of the strip.
fn tape_labels(tab: BrowserTab) -> List<Text?> {
  settle()
  [-170, 0].map(ahead => {
    (left, top) = strip_pixel(tab, ahead, -36)
    lettering.read(tab, css("#strip"), Patch { left, top, width: 85, height: 14 }, [
      "← front", "← back", "front →", "back →",
    ])
  })
}

test "the labels at the tape name the faces that meet there" {
  set_time_limit(120s)
  (twists, position, left, right) = each(
    ("1 half twist", 3600, "← front", "back →"),
    ("1 half twist", 7440, "← back", "front →"),
    ("2 half twists", 3600, "← front", "front →"),
    ("2 half twists", 7440, "← back", "back →"),
  )

  tab = open_tall_page()
  tab.click(twists)

  // The last step slides the paper, which keeps to the surface where the slider would jump faces.
  scroll_to(tab, position)
  tab.press_in("Roll", "right")
  expect tape_labels(tab) == [left, right]
}

fn guide_label(tab: BrowserTab, down: Int) -> Text? {
  settle()
  top = strip_pixel(tab, 0, down - 14).1
  lettering.read(tab, css("#strip"), Patch { left: 17.0, top, width: 36, height: 14 }, [
    "1/3", "1/2", "2/3",
  ])
}

test "a guide's label says how far down it would cut, on either face" {
  set_time_limit(120s)
  tab = open_tall_page()
  tab.click("0 half twists")
  tab.click("Scissors")
  for _ in 0..2 {
    expect [160, 240, 320].map(down => guide_label(tab, down)) == ["1/3", "1/2", "2/3"]
    tab.click("Turn over")
  }
}
