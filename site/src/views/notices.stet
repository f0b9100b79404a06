// The notices. In a narrow window they lie over the map, so a new one about drawing puts an end to
// those before it.
import page { Window }
import widgets/toasts

const narrow_screen = "(max-width: 900px)"

// The newest toast comes first. The widget has no call that takes one away, but each has a button.
const buttons_of_displaced = ".toast[data-kind=info] ~ .toast[data-kind=info] button"

pub view Notices() {
  var is_narrow = Window.matches_media(narrow_screen)

  task follow_the_screen {
    loop {
      await Window.wait_for(["resize"])
      @is_narrow = Window.matches_media(narrow_screen)
    }
  }

  task dismiss_the_displaced {
    run while @is_narrow

    loop {
      Window.click_match(buttons_of_displaced, 0)
      await Window.wait_for_match(buttons_of_displaced)
    }
  }

  <toasts.ToastList/>
}
