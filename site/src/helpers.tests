// Steps for the page's tests. Places are in cells, as in layout.stet.
import test_tabs { BrowserTab, TestColor, css, open_blank_tab, wait }

// In this window the canvas is 480 pixels by 450, so a cell is a pixel and a half.
pub fn open_studio() -> BrowserTab {
  tab = open_blank_tab()
  tab.add_gpu()
  tab.resize(840, 450)
  tab.visit("/")
  wait(50ms)
  tab
}

fn to_pixels(x: Int, y: Int) -> (F64, F64) { (F64(x + 40) * 1.5, F64(y + 23) * 1.5) }

pub fn color_at(tab: BrowserTab, x: Int, y: Int) -> TestColor {
  (across, down) = to_pixels(x, y)
  tab.color_at(css("canvas"), across, down)
}

pub fn point_at(tab: BrowserTab, x: Int, y: Int) {
  (across, down) = to_pixels(x, y)
  tab.point_at(css("canvas"), across, down)
}

pub fn drag(tab: BrowserTab, from: (Int, Int), to: (Int, Int)) {
  point_at(tab, from.0, from.1)
  tab.pointer_down()
  point_at(tab, to.0, to.1)
  tab.pointer_up()
  wait(50ms)
}
