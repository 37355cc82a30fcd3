import test_tabs { BrowserTab, css }

pub fn enter(tab: BrowserTab, label: Str, text: Str) {
  tab.type(label, text)
  tab.press("enter")
}

pub fn place(tab: BrowserTab, bearing: Str, miles: Str) {
  enter(tab, "Bearing to the light", bearing)
  enter(tab, "Distance off", miles)
}

pub fn text_of(tab: BrowserTab, selector: Str) -> Text { tab.texts(css(selector)).join(" | ") }

pub fn headline(tab: BrowserTab) -> Text { text_of(tab, "#verdict") }

pub fn number_in(tab: BrowserTab, target: Str, attribute: Str) -> F64 {
  (tab.attribute(target, attribute) else "").to_float() else panic("{attribute} isn't a number")
}
