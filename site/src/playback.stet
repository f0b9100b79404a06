// The clock that runs while the ages play.
import page { Window }

pub helper playback(last_year: Int, years_a_second: F64, on.end) {
  // It's none while links are being drawn.
  pub var year: F64? = none
  pub var is_running = false

  // This stays true while the same ages are looked through again.
  pub var has_ended = false

  pub live is_at_end = @year == F64(last_year)

  // The latest year whose news the player has had.
  pub live known_until: Int = if @has_ended { last_year } else { @whole_year else -1 }
  pub live whole_year = @year.map(year => year.floor().to_int_clamped(0, last_year))

  pub fn knows_of(year: Int?) -> Bool { year is some(then) and then <= @known_until }

  task tick {
    run while @is_running

    var last_frame = await Window.next_frame()
    loop {
      now = await Window.next_frame()

      // A hidden tab gets no frames, so a long gap counts as a short one.
      seconds = min(now - last_frame, 250.0) / 1000.0
      last_frame = now
      move_to((@year else 0.0) + seconds * years_a_second)
    }
  }

  pub fn play_or_pause() {
    if @year is none or @is_at_end { @year = 0.0 }
    @is_running = not @is_running
  }

  pub fn seek(year: Int) {
    @is_running = false
    move_to(F64(year))
  }

  pub fn reset() { (@year, @is_running, @has_ended) = (none, false, false) }

  fn move_to(year: F64) {
    @year = year.clamp(0.0, F64(last_year))
    if not @is_at_end { return }
    @is_running = false
    if not @has_ended {
      @has_ended = true
      on.end()
    }
  }
}
