// "How it works".
import test_tabs { css, open_tab }

with test_tabs

test "the help gives the odds at the flame's temperature" {
  tab = open_tab("/")
  tab.type("Flame", "1160")
  tab.click("How it works")

  // These are e to the powers 0.5, 2.5, 4.5 and 6.5.
  expect tab.texts(css(".odds dd")) == ["1 in 1.6", "1 in 12", "1 in 90", "1 in 665"]
  tab.click("Close")
  expect tab.count(css(".odds")) == 0
}

test "the help's odds are rounded to the nearest" {
  tab = open_tab("/")
  tab.type("Flame", "1220")
  tab.click("How it works")

  // These are 1.61, 10.77, 72.15 and 483.15.
  expect tab.texts(css(".odds dd")) == ["1 in 1.6", "1 in 11", "1 in 72", "1 in 483"]
}

test "the help gives the odds at the coolest flame and at the hottest" {
  tab = open_tab("/")
  tab.type("Flame", "300")
  tab.click("How it works")
  expect tab.texts(css(".odds dd")) == ["1 in 6.9", "1 in 15,783", "never", "never"]

  tab.click("Close")
  tab.type("Flame", "2400")
  tab.click("How it works")
  expect tab.texts(css(".odds dd")) == ["1 in 1.3", "1 in 3.3", "1 in 8.8", "1 in 23"]
}

test "the help explains the bed's mark" {
  tab = open_tab("/")
  tab.click("How it works")
  expect tab.has_text(css(".help"), "sandy line is the bed")
}

test "the help explains ticks, Holes, Pieces and the experiment, even during a run" {
  tab = open_tab("/")
  tab.click("Run")
  tab.click("How it works")
  for words in ["A tick is", "Holes counts", "Pieces counts", "flip between the two Afters"] {
    expect tab.has_text(css(".help"), words)
  }
}

test "the help explains Undo, and lists its keys" {
  tab = open_tab("/")
  tab.click("How it works")
  expect tab.has_text(css(".help"), "Undo takes back the latest press")
  expect tab.has_text(css(".shortcuts"), "Undo")
  expect tab.texts(css(".shortcuts kbd kbd")).join(" ").contains("Ctrl Z")
}
