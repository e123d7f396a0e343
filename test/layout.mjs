// This runs in the page, and lists what's wrong with its layout.
export function layoutFaults(font) {
  const faults = [];
  const shown = (selector, root = document) =>
    [...root.querySelectorAll(selector)].filter(element => element.checkVisibility());
  const box = element => element.getBoundingClientRect();
  const name = element => element.ariaLabel ?? element.textContent.slice(0, 30);
  const overlap = (a, b) => Math.min(a.right, b.right) - Math.max(a.left, b.left) > 0.5
    && Math.min(a.bottom, b.bottom) - Math.max(a.top, b.top) > 0.5;

  // The box around her red coat.
  function visitor() {
    const canvas = document.querySelector("#park"), { left, top } = box(canvas);
    const { data, width } = canvas.getContext("2d").getImageData(0, 0, canvas.width, canvas.height);
    const xs = [], ys = [];
    for (let at = 0; at < data.length; at += 4) {
      if (data[at] !== 0xd8 || data[at + 1] !== 0x38 || data[at + 2] !== 0x3a) continue;
      xs.push(left + at / 4 % width);
      ys.push(top + Math.floor(at / 4 / width));
    }

    if (xs.length === 0) faults.push("the visitor isn't drawn");
    return { left: Math.min(...xs), right: Math.max(...xs) + 1, top: ys[0], bottom: ys.at(-1) + 1 };
  }

  // What stops her is just ahead or beside her, and through her eyes it's on close_up.stet's plan.
  function placesToKeepClear() {
    const coat = visitor(), size = coat.bottom - coat.top;
    const { left, top, width, height } = box(document.querySelector("#park"));
    const side = Math.min(0.38 * Math.min(width, height), 220);

    // The plan shows 90 cm each way, and what stops her is within 40.
    const [x, y, reach] = [left + width / 2, top + 16 + side / 2, side / 2 * 40 / 90];
    return {
      "the visitor": { ...coat, bottom: coat.bottom + size / 3 },
      "what stops her": { ...coat, left: coat.left - size, right: coat.right + size, top: coat.top - size },
      "the small plan": { left: x - reach, right: x + reach, top: y - reach, bottom: y + reach },
    };
  }

  function checkPanels() {
    const panels = shown(".panel, .hints");
    for (const [what, place] of Object.entries(placesToKeepClear())) {
      if (place.bottom > innerHeight) faults.push(`${what} is below the window`);
      for (const panel of panels) {
        if (overlap(box(panel), place)) faults.push(`${panel.className} covers ${what}`);
      }
    }

    for (const [index, panel] of panels.entries()) {
      for (const other of panels.slice(index + 1)) {
        if (overlap(box(panel), box(other))) faults.push(`${panel.className} meets ${other.className}`);
      }
    }
  }

  // A click has to reach its middle and all four sides, after only such scrolling as a person can do.
  function checkControl(control) {
    control.scrollIntoView({ block: "center", inline: "nearest", behavior: "instant" });
    const { x, y, width, height } = box(control);
    const points = [[0.5, 0.5], [0.1, 0.5], [0.9, 0.5], [0.5, 0.1], [0.5, 0.9]];
    let isReached = points.every(([across, down]) =>
      control.contains(document.elementFromPoint(x + width * across, y + height * down)));
    for (let outer = control.parentElement; outer; outer = outer.parentElement) {
      const { overflowX, overflowY } = getComputedStyle(outer);
      if (overflowX === "hidden" && outer.scrollLeft !== 0) isReached = false;
      if (overflowY === "hidden" && outer.scrollTop !== 0) isReached = false;
      outer.scrollTo({ left: 0, top: 0, behavior: "instant" });
    }

    if (!isReached) faults.push(`"${name(control)}" is out of reach`);
    if (shown("svg", control).some(icon => box(icon).width > width)) {
      faults.push(`"${name(control)}" is narrower than its icon`);
    }
  }

  // No words are cut off at the side, and they're all at least 0.7 of the browser's font size.
  function checkWords(root) {
    if (root.scrollWidth > root.clientWidth + 1) faults.push(`${root.className || root.role} is too narrow`);
    for (const words of shown("h1, h2, h3, p, li, button", root)) {
      const size = parseFloat(getComputedStyle(words).fontSize);
      if (size < 0.699 * font) faults.push(`"${name(words)}" is only ${size} pixels`);
    }
  }

  // A notice or a dialog may cover the rest while it's open.
  const dialog = shown(".toast")[0] ?? shown("dialog").at(-1);
  if (!dialog) checkPanels();
  (dialog ? [dialog] : shown(".park, .turner, .plaque, .workshop")).forEach(checkWords);
  shown("[role=tabpanel]", dialog).forEach(checkWords);
  shown("button, input, select", dialog).forEach(checkControl);
  return faults;
}
