// What the browser remembers between visits.
import json { Json }
import storage
import ./place { Place }
import ./rules/chapters { chapters }
import ./rules/network { Link }

// Each sky is known by its place's id.
data Progress { links: Map<Text, List<Link>> = Map(), solved: List<Text> = [] }
Progress is Json

live saved = storage.slot("progress", Progress {})
live muted = storage.slot("muted", false)

pub live is_muted = @muted.value

pub fn set_muted(to: Bool) { @muted.set(to) }

pub fn links_at(place: Place) -> List<Link> { @saved.value.links.get(place.id()) else [] }

pub fn is_solved(place: Place) -> Bool { @saved.value.solved.has(place.id()) }

// The first chapter that hasn't been solved, or the last one if they all have.
pub fn chapter_to_resume() -> Place {
  for number in 1..chapters.size {
    if not is_solved(:chapter(number)) { return :chapter(number) }
  }

  :chapter(chapters.size)
}

pub fn save_links(place: Place, links: [Link]) { @saved.change(it => it.links[place.id()] = links) }

pub fn mark_solved(place: Place) {
  @saved.change(it => if not it.solved.has(place.id()) { it.solved.push(place.id()) })
}
