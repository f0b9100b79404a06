// The notices. In a narrow window they lie over the map, so a new one about drawing puts an end to
// those before it.
import page { Window }
import widgets/toasts
import ../screen

// The newest toast comes first. The widget has no call that takes one away, but each has a button.
const buttons_of_displaced = ".toast[data-kind=info] ~ .toast[data-kind=info] button"

pub view Notices() {
  task dismiss_the_displaced {
    run while screen.is_narrow

    loop {
      Window.click_match(buttons_of_displaced, 0)
      await Window.wait_for_match(buttons_of_displaced)
    }
  }

  <toasts.ToastList/>
}
