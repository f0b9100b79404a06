// The sizes that the tests rely on, in pixels. views/star_map.tests checks them against the page.

// A star's button is 48 across, so its middle is this far from its top and from its left.
pub const star_radius = 24.0

// A link's number, as `.length` in star_map.css has it.
pub const number_width = 42.0
pub const number_height = 24.0

// An upright map fills a phone's width, and 320 is the least that README.md promises. A sideways
// map is 1000 by 530 in shape, and star_map.css keeps it at least 280 high, so over 528 wide.
pub fn narrowest_map(is_upright: Bool) -> F64 {
  if is_upright { 320.0 } else { 528.0 }
}

// A map is most crowded in this many widths, from its narrowest up.
pub const crowded_widths = 200
