import ../rules/stars { Star }

// A star's name, in the color that it has on the map.
pub view StarName(star: Star) {
  <b style.color={star.name.color} style.font-weight="600">{star.name.title}</b>
}
