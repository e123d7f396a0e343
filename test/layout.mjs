// This runs in the page, and lists what's wrong with its layout.
export function layoutFaults() {
  const faults = [];
  const shown = (selector, root = document) =>
    [...root.querySelectorAll(selector)].filter(element => element.checkVisibility());
  const box = element => element.getBoundingClientRect();
  const name = element => element.ariaLabel ?? element.textContent.slice(0, 30);
  const overlap = (a, b) => Math.min(a.right, b.right) - Math.max(a.left, b.left) > 0.5
    && Math.min(a.bottom, b.bottom) - Math.max(a.top, b.top) > 0.5;

  // The box around her red coat.
  function visitor() {
    const canvas = document.querySelector("#park"), { left, top } = box(canvas);
    const { data, width } = canvas.getContext("2d").getImageData(0, 0, canvas.width, canvas.height);
    const xs = [], ys = [];
    for (let at = 0; at < data.length; at += 4) {
      if (data[at] !== 0xd8 || data[at + 1] !== 0x38 || data[at + 2] !== 0x3a) continue;
      xs.push(left + at / 4 % width);
      ys.push(top + Math.floor(at / 4 / width));
    }

    if (xs.length === 0) faults.push("the visitor isn't drawn");
    return { left: Math.min(...xs), right: Math.max(...xs) + 1, top: ys[0], bottom: ys.at(-1) + 1 };
  }

  function checkPanels() {
    const panels = shown(".panel, .hints"), her = visitor();
    if (her.bottom > innerHeight) faults.push("the visitor is below the window");
    for (const [index, panel] of panels.entries()) {
      if (overlap(box(panel), her)) faults.push(`${panel.className} covers the visitor`);
      for (const other of panels.slice(index + 1)) {
        if (overlap(box(panel), box(other))) faults.push(`${panel.className} meets ${other.className}`);
      }
    }
  }

  // A click has to reach its middle and all four sides, after only such scrolling as a person can do.
  function checkControl(control) {
    control.scrollIntoView({ block: "center", inline: "nearest", behavior: "instant" });
    const { x, y, width, height } = box(control);
    const points = [[0.5, 0.5], [0.1, 0.5], [0.9, 0.5], [0.5, 0.1], [0.5, 0.9]];
    let isReached = points.every(([across, down]) =>
      control.contains(document.elementFromPoint(x + width * across, y + height * down)));
    for (let outer = control.parentElement; outer; outer = outer.parentElement) {
      const { overflowX, overflowY } = getComputedStyle(outer);
      if (overflowX === "hidden" && outer.scrollLeft !== 0) isReached = false;
      if (overflowY === "hidden" && outer.scrollTop !== 0) isReached = false;
      outer.scrollTo({ left: 0, top: 0, behavior: "instant" });
    }

    if (!isReached) faults.push(`"${name(control)}" is out of reach`);
    if (shown("svg", control).some(icon => box(icon).width > width)) {
      faults.push(`"${name(control)}" is narrower than its icon`);
    }
  }

  const dialog = shown("dialog").at(-1);
  if (!dialog) checkPanels();
  shown("button, input, select", dialog).forEach(checkControl);
  return faults;
}
