import test_tabs { BrowserTab, css }
import ./page_helpers { expect_page_says, open_burrow, open_without_looking, twin }

with test_tabs

test "the tally gives the colony's numbers" {
  set_time_limit(480s)
  (tab, colony) = (open_burrow(), twin().burrow.colony)
  carried = colony.chores.straw.loads.sum()
  stacked = colony.chores.straw.fresh[colony.sites.size - 7..].sum()
  in_beds = (2400 - carried - stacked).with_commas()
  expect tab.texts(css("#straws"))
    == ["{stacked} stacked + {carried} carried + {in_beds} in beds = 2,400 straws"]
  expect tab.texts(css("#rate"))
    == ["{colony.deliveries - colony.logbook.entries[47]} loads a minute"]
  expect tab.texts(css("#reversing"))
    == ["{twin().poses.count(pose => pose.alarm > 0.5)} backing up"]
  expect tab.attribute(css("polyline"), "points")?.split(' ').list().size == 48
}

fn style_of(tab: BrowserTab, target: Str, property: Str) -> Text {
  style = tab.attribute(target, "style") else panic("it has no style")
  (style.cut_text("{property}:").1 else panic("it has no {property}")).cut(';').0.trim()
}

test "the straw bar has three colors, and each count is marked with its own part's" {
  set_time_limit(240s)
  tab = open_without_looking()
  expect tab.texts(css("#straws > span")) == ["442 stacked", "580 carried", "1,378 in beds"]

  var colors = Set<Text>()
  for k, count in [442, 580, 1378] {
    (part, mark) = (css(".bar > :nth-child({k + 1})"), css("#straws > :nth-child({k + 1}) .mark"))
    expect style_of(tab, part, "flex-grow") == "{count}"
    expect style_of(tab, mark, "background-color") == style_of(tab, part, "background-color")
    colors.add(style_of(tab, part, "background-color"))
  }

  expect colors.size == 3

  // The marks come and go with the bar.
  for (width, shown) in [(1280, 3), (941, 3), (940, 0)] {
    tab.resize(width, 800)
    expect tab.texts(css(".bar > *")).size == shown and tab.texts(css(".mark")).size == shown
  }
}

test "the tally gives the heap at every width" {
  set_time_limit(240s)
  tab = open_without_looking()
  for width in [320, 940, 941, 1280] {
    tab.resize(width, 568)
    expect_page_says(tab, 0)
  }
}
