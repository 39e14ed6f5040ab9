import test_tabs { css, open_tab }
import ./steps { clip, open_sample, open_thesis }

with test_tabs

test "the sample is shown in pages with its headers skipped, and is still there after a reload" {
  tab = open_tab("/")
  tab.click("Try a sample reading")
  tab.reload()
  expect tab.texts(css(".folio")) == ["p. 41", "p. 42", "p. 43"]
  expect tab.texts(css(".furniture")) == ["41", "42 THE DROWNED COMMONS", "WATER AND RIGHT 43"]
}

test "nothing spills sideways on a phone" {
  tab = open_thesis()
  tab.resize(390, 800)
  for name in ["Clip", "Chapters", "Export"] {
    tab.click(name)
    expect not tab.overflows_horizontally(css("html, .reader, .bench, .cards, .export"))
  }
}

test "a warning that's out of sight is flagged above its passage" {
  tab = open_sample()
  tab.resize(390, 700)
  clip(tab, "raise", "generation.")
  expect tab.bounding_box(css(".negation")).y > 700.0
  tab.click("Show 1 warning")
  expect tab.bounding_box(css(".negation")).y < 650.0
}

test "what she's typing outlasts a resize, and a reload asks before it takes that away" {
  set_time_limit(180s)
  fields: List<(List<Text>, Text)> = [
    ([], "Note to yourself"),
    (["Add words", "Your words at the end"], css(".editor form input")),
    (["Chapters"], "Rename After"),
    (["Paste a reading"], "Text"),
  ]
  (buttons, field) = each(fields)
  tab = open_thesis()
  for button in buttons { tab.click(button) }
  tab.type(field, "Eels")
  tab.resize(768, 1024)
  expect tab.value(field) == "Eels"
  tab.reload()
  expect tab.browser_messages() == ["Leave site?"]
}

test "a reload asks nothing once her typing is saved" {
  tab = open_thesis()
  tab.type("Note to yourself", "Eels ")
  tab.press("enter")
  tab.reload()
  tab.click("Chapters")
  tab.type("Rename After", "Riots ")
  tab.press("enter")
  tab.reload()
  expect tab.browser_messages().is_empty()
}

test "pressing things at random breaks nothing" {
  set_time_limit(120s)
  open_thesis().run_random_steps(80)
}
