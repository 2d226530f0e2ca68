// The player is told what goes wrong, and the notice never gets in a button's way.
import test_tabs { BrowserTab, css, role, wait }
import ./audience { open_theater }
import ./walkthrough { play_first_act }

with test_tabs

const unsaved = "Your changes couldn't be saved on this device."

// The page's toasts, and any notice of Stet's own.
const notice = css(".toast, #notices")

fn is_under_notice(tab: BrowserTab, button: Str) -> Bool {
  tab.bounding_boxes(notice).any(box => box.overlaps(tab.bounding_box(button)))
}

test "with storage full from the start, the ending says so, and its buttons are clear" {
  set_time_limit(300s)
  (width, height) = each((1280, 800), (390, 844))
  tab = test_tabs.open_blank_tab()
  tab.set_storage_full(true)
  tab.resize(width, height)
  tab.visit("/")
  tab.set_frame_rate(10)
  play_first_act(tab)
  expect tab.texts(css("#unkept")) == ["There was no room to save this route, so it wasn't kept."]
  expect tab.is_visible(unsaved)
  for button in ["Fold it up", "Skate it again", "On to Act II"] {
    box = tab.bounding_box(button)
    expect box.y + box.height <= F64(height) and not is_under_notice(tab, button)
  }

  tab.click("On to Act II")
  expect tab.texts(css("aside h2")) == ["Sea and Sky"]
}
