// The button that turns the chimes off, and what rings them.
import icons
import ../chimes
import ../game { game }
import ../progress
import ./toolbar { Tool }

pub view Sound(game: game) {
  // Dragging along the timeline is silent.
  task ring_each_line {
    restart on game.story.latest_lines

    if game.clock.is_running and not progress.is_muted {
      for line in game.story.latest_lines { chimes.ring_for(line) }
    }
  }

  <Tool
    label={if progress.is_muted { "Turn the sound on" } else { "Turn the sound off" }}
    icon={if progress.is_muted { icons.volume_x } else { icons.volume_2 }}
    on.click={progress.set_muted(not progress.is_muted)}
  />
}
