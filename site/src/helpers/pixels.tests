// Reads the chart's pixels, for the page's tests.
import test_tabs { BrowserTab, css }
import ../picture/brush { Color, rgb }
import ../picture/chart
import ../picture/point { Point }
import ../rules/tracks { Place, Track }
import ./steps { open_game }

// With this many pixels, the middle of a thin line has the line's own color.
pub fn open_sharp_game() -> BrowserTab {
  tab = open_game()
  tab.resize(1280, 800, pixel_ratio: 2.0)
  tab.set_reduced_motion(true)
  tab
}

pub fn stop_point(track: Track, stop: Int) -> Point { chart.place_point(Place { track, stop }) }

pub fn on_screen(tab: BrowserTab, point: Point) -> Point { point * scale(tab) }

// The pixels to one of the chart's units.
pub fn scale(tab: BrowserTab) -> F64 { tab.bounding_box(css("#chart")).width / chart.size }

pub fn color_at(tab: BrowserTab, point: Point) -> Color { colors_at(tab, [point])[0] }

pub fn colors_at(tab: BrowserTab, points: [Point]) -> List<Color> {
  pixels = scale(tab)
  points.map(point => {
    found = tab.color_at(css("#chart"), point.x * pixels, point.y * pixels)
    rgb(found.r, found.g, found.b)
  })
}
