import test_tabs { open_tab, wait }
import ../chimes { Speaker }
import ../player { link, open_chapter, year }

test "the sound stays off once it's turned off" with test_tabs {
  tab = open_tab("/")
  tab.click("Turn the sound off")
  tab.reload()
  tab.click("Turn the sound on")
  expect tab.is_visible("Turn the sound off")
}

type SilentSpeaker {}

SilentSpeaker is Speaker {
  fn ring(self, _frequency: F64, _loudness: F64, _seconds: F64) {}
}

fn notes() -> List<F64> { Speaker.ring.calls.map(call => call.args.frequency) }

// Ember calls in 0, Vesper hears it in 100, and the answer is home in 200. A second is 75 years.
test "each event rings once, unless the sound is off" with test_tabs, Speaker = SilentSpeaker {} {
  tab = open_chapter(1, [(:ember, :vesper)])
  tab.set_frame_rate(10)
  tab.click("Play the ages")
  wait(2s)
  expect notes() == [261.63, 261.63]
  is_muted = each(false, true)
  if is_muted { tab.click("Turn the sound off") }
  wait(1500ms)
  expect year(tab) > 200
  expect notes()[2..] == if is_muted { [] } else { [392.0] }
}

test "two stars that wake together both ring" with test_tabs, Speaker = SilentSpeaker {} {
  tab = open_chapter(6, [(:lantern, :sable)])
  tab.click("Play the ages")
  expect notes() == [523.25, 220.0]
}

// Vesper calls, Ember relays it, Marrow hears it, and Marrow's answer is lost.
test "a relay is quieter, and a loss is short and low" with test_tabs, Speaker = SilentSpeaker {} {
  set_time_limit(120s)
  tab = open_tab("/?chapter=4")
  link(tab, "Vesper", "Ember")
  link(tab, "Ember", "Marrow")
  tab.set_frame_rate(10)
  tab.click("Play the ages")
  wait(11s)
  expect tab.is_visible("Replay")
  expect Speaker.ring.calls.map(it => (it.args.frequency, it.args.seconds, it.args.loudness))
    == [(392.0, 2.2, 0.12), (392.0, 2.2, 0.05), (392.0, 2.2, 0.12), (110.0, 0.35, 0.12)]
}

test "dragging along the timeline is silent" with test_tabs, Speaker = SilentSpeaker {} {
  tab = open_chapter(1, [(:ember, :vesper)])
  tab.type("Year", "100")
  expect year(tab) == 100 and notes().is_empty()
}
