// Any run of notices about drawing, compared with a plain model of those that should show.
import random
import test_tabs { css, open_tab, wait }
import ../layout/ruler { Ruler }
import ../player { NoRuler, link_by_keyboard }

with test_tabs
with Ruler = NoRuler {}

type Move = replace | repeat | dismiss | linger | turn

// The notices are the newest first, each with the second in which it came.
data Model { is_narrow: Bool, now: Int = 0, shown: List<(Text, Int)> = [] }

fn Model.tell(edit self, text: Text) { @shown.insert(0, (text, @now)) }

fn Model.drop_the_old(edit self) {
  @shown = @shown.filter(((_, since)) => @now - since < 5)
  @shown.truncate(if @is_narrow { 1 } else { 3 })
}

test "a narrow window shows only the latest notice, and one that has gone never comes back" {
  set_time_limit(120s)
  var rng = random.new(each(0..12))
  var model = Model { is_narrow: rng.chance(0.5) }
  var (newest, spare) = ("Halcyon", "Tern")
  tab = open_tab("/?chapter=3")
  tab.resize(if model.is_narrow { 900 } else { 901 }, 844)
  link_by_keyboard(tab, "Lantern", "Tern")
  link_by_keyboard(tab, newest, "Nacre")
  for _ in 0..25 {
    match Move.all[rng.below(Move.all.size)] {
      :replace => {
        link_by_keyboard(tab, spare, "Nacre")
        model.tell("Linked {spare} and Nacre, in place of {newest} and Nacre.")
        (newest, spare) = (spare, newest)
      }
      :repeat => {
        link_by_keyboard(tab, "Lantern", "Tern")
        model.tell("Those two are linked already. To remove a link, press its number.")
      }
      :dismiss => if not model.shown.is_empty() {
        tab.press_in(css(".toast:first-child button"), "enter")
        tab.focus("Nacre")
        _ = model.shown.remove(0)
      }
      :linger => {
        wait(2s)
        model.now += 2
      }
      :turn => {
        model.is_narrow = not model.is_narrow
        tab.resize(if model.is_narrow { 900 } else { 901 }, 844)
      }
    }

    model.drop_the_old()
    expect tab.texts(css(".toast > :first-child")) == model.shown.map(it => it.0)
  }
}
