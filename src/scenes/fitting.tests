// For scenes that measure a screen, in Chromium.
import test_tabs { BrowserTab, css }

// Nothing that `selector` matches is cut off or spills out, at any of these widths.
pub fn expect_fits(tab: BrowserTab, selector: Str, widths: [Int]) {
  for width in widths {
    tab.resize(width, 800)
    expect not tab.overflows_horizontally(css(selector))
  }
}
