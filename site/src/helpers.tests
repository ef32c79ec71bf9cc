import test_tabs { BrowserTab, css }

pub const model = css("#turntable")

pub fn heading_shown(tab: BrowserTab) -> Text { tab.texts(css(".readout b")).join("") }
