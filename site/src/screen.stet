// The two widths of window at which the page's code does something else.
import page { Window }

// The style sheets give the page one column here.
const narrow = "(max-width: 900px)"

// A phone has more room down than across, so its map is upright.
const upright = "(max-width: 640px)"

pub var is_narrow = Window.matches_media(narrow)
pub var is_upright = Window.matches_media(upright)

task watch_the_window {
  loop {
    await Window.wait_for(["resize"])
    (@is_narrow, @is_upright) = (Window.matches_media(narrow), Window.matches_media(upright))
  }
}
