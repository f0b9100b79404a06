// Questions about what the page shows. Each runs in the page, by `tab.run`.

// The map's names, years, distances, notes and numbers that lie on one another, or are cut off.
export function hiddenFigures() {
  const figures = [...document.querySelectorAll(".chart :is(.name, .years, .distance, .note, .spoils, .length)")];
  const sky = document.querySelector(".sky").getBoundingClientRect();
  const overlap = (a, b) =>
    Math.min(a.right, b.right) - Math.max(a.left, b.left) > 0.05 &&
    Math.min(a.bottom, b.bottom) - Math.max(a.top, b.top) > 0.05;

  // The caption's own words, without the room round them.
  const caption = new Range();
  caption.selectNodeContents(document.querySelector(".caption"));
  const boxes = figures.map((it) => it.getBoundingClientRect());
  return figures
    .filter((figure, at) => {
      const box = boxes[at];
      const isInSky = box.left >= sky.left && box.right <= sky.right && box.top >= sky.top;
      const isSqueezed = figure.scrollWidth > figure.clientWidth;
      const others = [...boxes.toSpliced(at, 1), ...caption.getClientRects()];
      return !isInSky || isSqueezed || others.some((other) => overlap(box, other));
    })
    .map((it) => it.textContent);
}

// The timeline's names and years that run into the one before.
export function crowdedTimeline() {
  const boxOf = (it) => it.getBoundingClientRect();
  const names = [...document.querySelectorAll(".timeline .names span")];
  const years = [...document.querySelectorAll(".timeline text")];
  return [
    ...names.filter((it, at) => at > 0 && boxOf(it).top < boxOf(names[at - 1]).bottom),
    ...years.filter((it, at) => at > 0 && boxOf(it).left < boxOf(years[at - 1]).right),
  ].map((it) => `the timeline's ${it.textContent}`);
}

// The font size of the first of each kind of figure that's on the map, in pixels.
export function figureSizes() {
  const firsts = [".name", ".years", ".distance", ".length"].map((it) => document.querySelector(`.chart ${it}`));
  return firsts.filter(Boolean).map((it) => parseFloat(getComputedStyle(it).fontSize));
}

// The controls that run off the window's side, and the parts of the page that scroll sideways.
export function tooWide() {
  const width = document.documentElement.clientWidth;
  const controls = [...document.querySelectorAll("button, a, select, input")].filter((control) => {
    const box = control.getBoundingClientRect();
    return box.left < 0 || box.right > width;
  });

  const parts = [...document.querySelectorAll("html, aside, dialog, .toasts")];
  return [
    ...controls.map((it) => it.ariaLabel ?? it.textContent.trim()),
    ...parts.filter((it) => it.scrollWidth > it.clientWidth).map((it) => `${it.localName} is ${it.scrollWidth} wide`),
  ];
}
