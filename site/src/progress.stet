// What the browser remembers between visits.
import json { Json }
import storage
import ./place { Place }
import ./rules/chapters { chapters }
import ./rules/network { Link }

// Each sky is known by its place's id.
data Progress { links: Map<Text, List<Link>> = Map(), solved: List<Text> = [] }
Progress is Json { is_saved = true }

fn read_progress(text: Str) -> Progress? {
  json.try_decode<Progress>(text) else readable_parts(text)
}

// Every sky shares one slot, so a part that can't be read is left out, and the rest is kept.
fn readable_parts(text: Str) -> Progress? {
  doc = json.parse(text) catch _ { return none }
  var progress = Progress {}
  for sky in doc.at("links").as_object() else json.no_members {
    links = sky.value.as_list() else continue
    progress.links[sky.name] = links.filter_map(link => json.try_decode<Link>(link.json()))
  }

  for mark in doc.at("solved").as_list() else json.no_items {
    if mark.as_text() is some(id) { progress.solved.push(id) }
  }

  progress
}

live saved = storage.slot("progress", Progress {}, from_text: read_progress)
live muted = storage.slot("muted", false)

pub live is_muted = @muted.value

pub fn set_muted(to: Bool) { @muted.set(to) }

pub fn links_at(place: Place) -> List<Link> { @saved.value.links.get(place.id()) else [] }

pub fn is_solved(place: Place) -> Bool { @saved.value.solved.has(place.id()) }

// The first chapter that hasn't been solved, or the last one if they all have.
pub fn chapter_to_resume() -> Place {
  for number in 1..chapters.size {
    if not is_solved(:chapter(number)) { return :chapter(number) }
  }

  :chapter(chapters.size)
}

pub fn save_links(place: Place, links: [Link]) { @saved.change(it => it.links[place.id()] = links) }

pub fn mark_solved(place: Place) {
  @saved.change(it => if not it.solved.has(place.id()) { it.solved.push(place.id()) })
}
