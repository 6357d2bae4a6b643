import ./band { Band }
import ./paper { HalfTwists, Line }

fn key_lines(half_twists: HalfTwists, cuts: List<Line>) -> List<Text> {
  found = key(Work { band: Band { half_twists, cuts } }) else return []
  [found.headline] + found.labels.map(label => copy label.caption)
}

test "the key has the headline, and then each loop's name and sides" {
  expect key_lines(1, [4])
    == ["You should get 2 linked loops.", "Pink loop: 2 sides", "Blue loop: 1 side"]
  expect key_lines(1, [6]) == ["You should get 1 loop with 2 sides.", "Pink loop: 2 sides"]
  expect key_lines(0, [3])
    == ["You should get 2 separate loops.", "Pink loop: 2 sides", "Blue loop: 2 sides"]
  three: List<Text> = ["You should get 3 linked loops.", "Pink loop: 2 sides", "Blue loop: 2 sides"]
  expect key_lines(3, [4, 3]) == three + ["Yellow loop: 1 side"]
  expect key_lines(2, [4, 3]) == three + ["Yellow loop: 2 sides"]
}

test "the key has all twelve loops, in the page's order whatever the order of the cuts" {
  names = "Pink Blue Yellow Green Lilac Orange Aqua Magenta Lime Indigo Tan Silver".words().list()
  expect key_lines(2, [6, 11, 1, 10, 2, 9, 3, 8, 4, 7, 5])
    == ["You should get 12 linked loops."] + names.map(name => "{name} loop: 2 sides")
}

test "uncut paper has no key, and nor has a waiting puzzle" {
  expect key(Work {}) is none and key(Work { cuts_to_come: [4] }) is none
}

test "the file is named for the headline, unless the paper is uncut or a puzzle is waiting" {
  for (work, name) in [
    (Work { band: Band { half_twists: 1, cuts: [4] } }, "twisted-loop-2-linked-loops.png"),
    (Work { band: Band { half_twists: 1, cuts: [6] } }, "twisted-loop-1-loop-with-2-sides.png"),
    (Work { band: Band { half_twists: 0, cuts: [3] } }, "twisted-loop-2-separate-loops.png"),
    (Work {}, "twisted-loop.png"),
    (Work { cuts_to_come: [4] }, "twisted-loop.png"),
  ] {
    expect file_name(work) == name
  }
}

test "a file's name is all in lower case, with hyphens" (band: Band) {
  stem = file_name(Work { band }).strip_suffix(".png") else panic("it isn't a PNG's name")
  expect stem.bytes.all(letter => letter is 'a'..='z' | '0'..='9' | '-')
}
