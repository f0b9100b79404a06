import test_tabs { BrowserTab, css, open_blank_tab, open_tab }
import ./player { hold_star, lengths, move_to, point_at_empty_sky, point_at_star, window_sizes }
import ./sizes { star_radius }

with test_tabs

fn start_dragging(tab: BrowserTab, star: Str) {
  hold_star(tab, star)
  point_at_empty_sky(tab)
}

fn is_idle(tab: BrowserTab) -> Bool { tab.count(css(".star[aria-pressed=true], .draft")) == 0 }

test "dragging from one star to another links them, and the next press starts afresh" {
  tab = open_tab("/")
  tab.drag("Ember", "Quill")
  expect lengths(tab) == ["181"] and is_idle(tab)
  tab.click("Quill")
  tab.click("Vesper")
  expect lengths(tab) == ["181", "117"]
}

test "a drag that ends in empty space, or back where it began, draws nothing" {
  tab = open_tab("/")
  start_dragging(tab, "Ember")
  expect tab.count(css(".draft")) == 1 and tab.count(css(".distance")) == 2
  if each(false, true) { point_at_star(tab, "Ember") }
  tab.pointer_up()
  expect lengths(tab).is_empty() and is_idle(tab)
}

test "a press that wobbles is still a press" {
  tab = open_tab("/")
  tab.click("Ember")
  tab.point_at("Quill", star_radius - 10.0, star_radius)
  tab.pointer_down()
  tab.point_at("Quill", star_radius + 10.0, star_radius)
  tab.pointer_up()
  expect lengths(tab) == ["181"]
}

test "the keyboard can draw a link, even straight after a drag" {
  tab = open_tab("/")
  tab.drag("Ember", "Quill")
  tab.press_in("Ember", "enter")
  tab.press_in("Vesper", "space")
  expect lengths(tab) == ["181", "100"]
}

test "a finger draws a link, unless the browser takes the touch away" {
  tab = open_blank_tab()
  tab.add_touch_screen()
  tab.visit("/")
  tab.finger_down("Ember", star_radius, star_radius)
  tab.finger_move("Quill", star_radius, star_radius)
  tab.cancel_touch()
  expect lengths(tab).is_empty() and is_idle(tab)

  tab.finger_down("Ember", star_radius, star_radius)
  tab.finger_move("Vesper", star_radius, star_radius)
  tab.finger_down("Quill", star_radius, star_radius, finger: 2)
  tab.finger_up(finger: 2)
  tab.finger_up()
  expect lengths(tab) == ["100"] and is_idle(tab)
}

test "Escape ends a drag, even if it's then dropped on a star" {
  tab = open_tab("/")
  start_dragging(tab, "Ember")
  tab.press("escape")
  point_at_star(tab, "Quill")
  tab.pointer_up()
  expect lengths(tab).is_empty() and is_idle(tab)
}

test "on a phone, a drag that ends on a star's years draws the link" {
  tab = open_tab("/?chapter=9")
  tab.resize(360, 740)
  tab.drag("Halcyon", css(".years", text: "0–400"))
  expect tab.is_visible("Remove the link of 303 years between Lantern and Halcyon")
}

fn tip_of_draft(tab: BrowserTab) -> List<Text?> {
  ["x2", "y2"].map(name => tab.attribute(css(".draft"), name))
}

// In the last chapter, Lantern and Quill are close together, and have the longest years.
test "in any window, a drag snaps to all of a star's name and years, and not to the sky below" {
  set_time_limit(120s)
  ((width, height), by_finger) = (each(window_sizes), each(false, true))
  tab = open_blank_tab()
  if by_finger { tab.add_touch_screen() }
  tab.visit("/?chapter=10")
  tab.resize(width, height)
  hold_star(tab, "Marrow", by_finger: by_finger)
  for star in ["Quill", "Lantern"] {
    move_to(tab, by_finger, star, star_radius, star_radius)
    snapped = tip_of_draft(tab)
    move_to(tab, by_finger, star, star_radius, if width < 400 { 90.0 } else { 130.0 })
    expect tip_of_draft(tab) != snapped
    for part in ["name", "years"] {
      target = css(".star[aria-label={star}] .{part}")
      box = tab.bounding_box(target)
      for (x, y) in [(1.0, 1.0), (box.width - 1.0, box.height - 1.0)] {
        move_to(tab, by_finger, target, x, y)
        expect tip_of_draft(tab) == snapped
      }
    }
  }

  if by_finger { tab.finger_up() } else { tab.pointer_up() }
  expect lengths(tab) == ["351"] and is_idle(tab)
}
