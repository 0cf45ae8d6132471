#!/usr/bin/env node
// Prints the page to real sheets of paper, which a page test can't, and reads the hatching back.
import assert from "node:assert/strict";
import { withPage } from "./lib/chromium.mjs";
import { filledBoxes } from "./lib/pdf.mjs";

const papers = {
  Letter: { paperWidth: 8.5, paperHeight: 11 },
  A4: { paperWidth: 8.27, paperHeight: 11.69 },
  "A4 on its side": { paperWidth: 11.69, paperHeight: 8.27 },
};

// These are the fills in site/style.css.
const colors = { growing: "195,211,160", hatched: "200,60,30", frost: "90,150,205" };

// Every garden here has a figure that runs from Mar 1 to Nov 30.
const daysShown = 275;

function date(day) {
  const options = { month: "short", day: "numeric", timeZone: "UTC" };
  return new Date(Date.UTC(2027, 2, 1 + day)).toLocaleDateString("en-US", options);
}

async function onPaper(page, paper) {
  const { data } = await page.send("Page.printToPDF", paper);
  const boxes = filledBoxes(Buffer.from(data, "base64"));
  const filled = (name) => boxes.filter((box) => box.color === colors[name]);

  // The key has the same fills, in boxes that are 16 pixels high.
  const [spring, autumn] = filled("frost").filter((box) => box.bottom - box.top > 20);
  const bars = filled("growing").filter((box) => box.bottom - box.top < 12);
  return { left: spring.left, right: autumn.right, bars, hatching: filled("hatched") };
}

function onScreen(page) {
  return page.run(() => {
    const boxes = (selector) =>
      [...document.querySelectorAll(selector)]
        .map((it) => ({ page: 0, ...it.getBoundingClientRect().toJSON() }));
    const [{ left, right }] = boxes(".underlay");
    return { left, right, bars: boxes(".bar .growing"), hatching: boxes(".drawing .hatched") };
  });
}

// Returns, for each bar, the dates that are hatched all through the space above it and below it.
// That space reaches to the next bar, or else to the end of the row if a new sheet begins there.
function hatchedDates({ left, right, bars, hatching }) {
  const day = (x) => Math.round(((x - left) / (right - left)) * daysShown);
  const middle = (bar) => (bar.top + bar.bottom) / 2;
  const datesAt = (page, y) => {
    const marks = Array(daysShown).fill(" ");
    for (const box of hatching) {
      if (box.page === page && box.top <= y && y < box.bottom) {
        marks.fill("/", day(box.left), day(box.right));
      }
    }

    return [...marks.join("").matchAll(/\S+/g)]
      .map((run) => `${date(run.index)} to ${date(run.index + run[0].length - 1)}`)
      .join(", ");
  };

  const beside = (bar, neighbor, direction) => {
    const reach = neighbor?.page === bar.page ? Math.abs(middle(neighbor) - middle(bar)) / 2 : 16;
    const seen = new Set();

    // A bar's own patch reaches 10 pixels from its middle.
    for (let distance = 12; distance <= reach; distance++) {
      seen.add(datesAt(bar.page, middle(bar) + direction * distance));
    }

    return [...seen].join(", then ");
  };

  return bars.map((bar, row) => [beside(bar, bars[row - 1], -1), beside(bar, bars[row + 1], 1)]);
}

// It runs over several sheets, with relatives on both sides of a break, and with rows that a tag
// for being too early makes taller.
function drawGarden(seed) {
  const below = (limit) => (seed = (seed * 48271) % 2147483647) % limit;
  const plantings = Array.from({ length: 36 }, (_, row) => [row + 1, {
    name: `Bed ${row}`,
    species: ["Zea mays", "Cucumis melo", "Cucurbita pepo", "Zea mays"][below(4)],
    timing: { to_flower: 20 + below(20), in_flower: 3 + below(12), to_ripen: 10 },
    sown: 80 + below(140),
    isolation: below(8) === 0 ? "picked" : "open",
  }]);
  const season = { last_frost: 135, first_frost: 292 };
  return { season, margin: below(3), cage_count: 0, plantings, next_id: 37 };
}

await withPage(async (page) => {
  await page.visit();
  const [squash, corn, none] = ["Jul 11 to Jul 24", "Jul 16 to Jul 27", ["", ""]];
  const sample = [["", squash], [squash, ""], none, ["", corn], [corn, ""], ...Array(5).fill(none)];
  for (const [name, paper] of Object.entries(papers)) {
    console.log(`The sample, on ${name}`);
    assert.deepEqual(hatchedDates(await onPaper(page, paper)), sample);
  }

  await page.send("Emulation.setDeviceMetricsOverride", {
    width: 1280, height: 800, deviceScaleFactor: 1, mobile: false,
  });
  for (const seed of [1, 2, 3, 4]) {
    await page.run((text) => localStorage.setItem("garden", text), JSON.stringify(drawGarden(seed)));
    await page.visit();
    const expected = hatchedDates(await onScreen(page));
    assert.equal(expected.length, 36);
    for (const [name, paper] of Object.entries(papers)) {
      console.log(`Garden ${seed}, on ${name}`);
      assert.deepEqual(hatchedDates(await onPaper(page, paper)), expected);
    }
  }
});
