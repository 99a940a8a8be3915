import test_tabs { css, open_tab }
import ./helpers { color_at, drag, open_studio }

with test_tabs

test "a browser without WebGPU is told so" {
  expect open_tab("/").is_visible("This page needs WebGPU.")
}

test "the jars say where each would melt over the chosen one" {
  tab = open_tab("/")
  tab.click("Night Iron")
  expect tab.texts(css(".jar small"))[..2] == ["1146° alone", "1061° mixed"]
  expect tab.texts(css(".runny")) == ["987° mixed", "1038° mixed", "1017° mixed"]
}

test "the tile stands on pegs above a pale shelf, in front of a dark wall" {
  tab = open_studio()
  (body, wall) = (color_at(tab, 120, 100), color_at(tab, 0, 100))
  expect body.r > 170 and body.r > body.b + 30 and wall.r < 110
  expect color_at(tab, 120, 250).b > 140
  expect color_at(tab, 24, 224).r > color_at(tab, 60, 224).r + 30
}

test "a drag leaves chalky glaze under the brush, and nowhere else" {
  tab = open_studio()
  bare = color_at(tab, 120, 150)
  tab.click("Deep Cobalt")
  drag(tab, (40, 60), (200, 60))
  coat = color_at(tab, 120, 60)
  expect coat.b > coat.r + 30 and coat.r > 100
  expect color_at(tab, 120, 150) == bare
}
