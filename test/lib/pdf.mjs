// Reads just enough of a PDF from Chromium to find its filled rectangles.
import { inflateSync } from "node:zlib";

const pixelsPerPoint = 96 / 72;

// Returns each as { page, color, left, right, top, bottom }, in CSS pixels, in the order drawn.
export function filledBoxes(pdf) {
  const text = pdf.toString("latin1");
  return [...text.matchAll(/\/Contents (\d+) 0 R/g)].flatMap(([, id], page) => {
    const start = text.indexOf("stream\n", text.indexOf(`\n${id} 0 obj`)) + "stream\n".length;
    const drawing = inflateSync(pdf.subarray(start, text.indexOf("\nendstream", start)));
    return boxesIn(drawing.toString("latin1")).map((box) => ({ page, ...box }));
  });
}

function boxesIn(drawing) {
  const found = [], stack = [];
  let state = { scaleX: pixelsPerPoint, scaleY: -pixelsPerPoint, x: 0, y: 0 };
  let numbers = [], box;
  for (const word of drawing.split(/\s+/)) {
    if (/^-?[\d.]+$/.test(word)) {
      numbers.push(Number(word));
      continue;
    }

    const { scaleX, scaleY, x, y } = state;
    const [a, b, c, d, e, f] = numbers;
    if (word === "f" && box) found.push({ color: state.color, ...box });
    box = undefined;
    numbers = [];
    if (word === "q") stack.push(state);
    if (word === "Q") state = stack.pop();
    if (word === "rg") state = { ...state, color: [a, b, c].map((it) => Math.round(it * 255)).join() };
    if (word === "scn") state = { ...state, color: "a pattern" };
    if (word === "cm") {
      state = { ...state, scaleX: scaleX * a, scaleY: scaleY * d, x: x + scaleX * e, y: y + scaleY * f };
    }
    if (word === "re") {
      const [left, top] = [x + scaleX * a, y + scaleY * b];
      box = { left, top, right: left + scaleX * c, bottom: top + scaleY * d };
    }
  }

  return found;
}
