import test_tabs { BrowserTab, css }
import ../rules/listeners { Shelf }

pub fn text_of(tab: BrowserTab, selector: Str) -> Text { tab.texts(css(selector)).join(" | ") }

pub fn titles_on(tab: BrowserTab, shelf: Shelf) -> Text { text_of(tab, ".is-{shelf.name} .title") }
