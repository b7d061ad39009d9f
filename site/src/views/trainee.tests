// Things that a trainee does and reads, which several files' page tests share.
import test_tabs { BrowserTab, css, open_blank_tab, wait }

pub fn open_on_phone(address: Str, width: Int = 390, height: Int = 800) -> BrowserTab {
  tab = open_blank_tab()
  tab.add_touch_screen()
  tab.resize(width, height)
  tab.visit(address)
  tab
}

// Returns the sweep, tilt and mast of the near dish, and then of the far one.
pub fn settings(tab: BrowserTab) -> List<Text> { tab.texts(css(".setting")) }

pub fn click_times(tab: BrowserTab, label: Str, times: Int) {
  for _ in 0..times { tab.click(label) }
}

// Waits for the meter to settle, and returns its average in dBm.
pub fn settled_signal(tab: BrowserTab) -> F64 {
  wait(2s)
  tab.texts(css(".figures dd"))[0].replace("−", "-").to_float()
    else panic("the meter hasn't settled")
}

// Returns the job whose roof is showing, as in "The ridge, Job 12".
pub fn open_job(tab: BrowserTab) -> Text {
  "{tab.texts(css("h1"))[0]}, {tab.texts(css(".note"))[0].cut_text(" ·").0}"
}

pub fn climb_down(tab: BrowserTab) { tab.click("Lock off and climb down") }

// In the first false peak job, the far dish is tilted ten steps too high.
pub fn mend_false_peak(tab: BrowserTab) { click_times(tab, "Tilt down at Kiserian", 10) }

pub fn heading(tab: BrowserTab) -> Text { tab.texts(css("h1"))[0] }

pub fn begin_test(tab: BrowserTab, name: Str) {
  tab.type("Your name", name)
  tab.click("Begin")
}

pub fn says_practice(tab: BrowserTab) -> Bool { tab.count(css(".practice")) > 0 }

pub fn answer(tab: BrowserTab, question: Str, words: Str) {
  tab.click(css("fieldset.{question} label", showing: words))
}

pub fn hand_in(tab: BrowserTab, near: Str, far: Str, path: Str) {
  answer(tab, "near", near)
  answer(tab, "far", far)
  answer(tab, "path", path)
  tab.click("Hand in")
}
