import test_tabs { css, open_tab }
import ./court { swanfell }

with test_tabs

test "the chronicle lists the monarchs and the deaths in order" {
  tab = open_tab(swanfell)
  expect tab.texts(css(".monarchs li"))
    == ["1. King Wystan", "2. Queen Joan", "3. King Leofric", "4. King Ivo", "5. King Fulk"]
  expect tab.texts(css(".deaths li")) == [
    "Wystan", "Joan", "Cecily uncrowned", "Hilda uncrowned", "Leofric", "Ivo", "Still living: Fulk",
  ]
}

test "the gossip is listed, with its names picked out" {
  tab = open_tab(swanfell)
  expect tab.texts(css(".gossip p")) == [
    "Hilda was Ivo’s elder sister.",
    "Cecily was Joan’s great-niece.",
    "Joan was Fulk’s elder sister.",
    "Hilda never had children.",
  ]
  expect tab.texts(css(".gossip p b"))
    == ["Hilda", "Ivo", "Cecily", "Joan", "Joan", "Fulk", "Hilda"]
}

test "a newcomer whose address names no puzzle gets the first one" {
  for query in [
    "", "?level=emperor&dynasty=1", "?level=squire&dynasty=0", "?level=squire&dynasty=x",
  ] {
    expect open_tab("/{query}").is_visible("The House of Goldwick")
  }
}

test "the page counts the trees that the gossip rules out" {
  // Seven people make 132 shapes. Cecily has 3 gaps behind Leofric, and Hilda then has 4.
  expect open_tab(swanfell).texts(css(".odds"))
    == ["The chronicle alone allows 1,584 trees. With this gossip, just one remains."]
}
