// Turns what a pointer does on the map into presses on stars, and links dragged between them.
import ./game { game }
import ./layout/chart { Chart, Point }
import ./layout/pixels { Pixel }

// A pointer that went down on a star, this far from the window's corner.
data Hold { star: Size, pointer_id: Int, start: Pixel }

// A press may wobble by this many pixels.
const wobble = 8.0

pub helper gesture(game: game, chart: Chart) {
  var hold: Hold? = none
  var pointer: Point? = none

  // This stays true after the drag, since the browser may follow it with a click.
  var has_dragged = false

  var focused: Size? = none
  var is_focus_newer = false

  // The stars that are pointed at or focused, the latest first. In a drag, only the pointer counts.
  pub live regarded: List<Size> = {
    pointed = if @pointer is some(tip) { chart.star_near(tip) } else { none }
    focused_too = if @hold is not none and @has_dragged { none } else { @focused }
    in_turn = if @is_focus_newer { [focused_too, pointed] } else { [pointed, focused_too] }
    in_turn.filter_map(star => star)
  }

  // The link that's being drawn, from the chosen star to the pointer or a star that's near it.
  pub live line = if game.chosen is some(star) and @pointer is some(tip) {
    some(
      (
        chart.points[star],
        if chart.star_near(tip) is some(near) { chart.points[near] } else { tip },
      )
    )
  } else {
    none
  }

  pub fn press(star: Size, event: PointerEvent) {
    if event.button != 0 or is_second_finger(event) { return }
    @hold = Hold { star, pointer_id: event.id, start: in_window(event) }
    @has_dragged = false
  }

  pub fn move(event: PointerEvent) {
    if is_second_finger(event) { return }
    @pointer = on_chart(event)
    @is_focus_newer = false
    held = @hold else return
    has_left = chart.star_near(on_chart(event)) != held.star
    if not @has_dragged and has_left and held.start.distance_to(in_window(event)) > wobble {
      @has_dragged = true
      game.choose(held.star)
    }
  }

  pub fn release(event: PointerEvent) {
    if is_second_finger(event) { return }
    held = @hold.take() else return

    // The star is no longer chosen if something else, such as Escape, has ended the drag.
    if not @has_dragged or game.chosen != held.star { return }
    if chart.star_near(on_chart(event)) is some(end) {
      game.join(held.star, end)
    } else {
      game.let_go()
    }
  }

  pub fn cancel(event: PointerEvent) {
    if is_second_finger(event) { return }
    if @hold.take() is not none and @has_dragged { game.let_go() }
  }

  pub fn leave() { @pointer = none }

  pub fn focus(star: Size?) { (@focused, @is_focus_newer) = (star, true) }

  // A click that comes from the keyboard has a count of 0.
  pub fn click(star: Size, event: PointerEvent) {
    if event.click_count == 0 or not @has_dragged { game.press_star(star) }
  }

  fn is_second_finger(event: PointerEvent) -> Bool {
    @hold is some(held) and held.pointer_id != event.id
  }

  fn on_chart(event: PointerEvent) -> Point {
    scale = chart.width / max(event.width, 1.0)
    Point { x: event.x * scale, y: event.y * scale }
  }
}

fn in_window(event: PointerEvent) -> Pixel { Pixel { x: event.client_x, y: event.client_y } }
