#!/usr/bin/env node
// Presses the table's buttons while the page is still busy with an earlier press.
import assert from "node:assert/strict";
import { withTab } from "./support/chromium.mjs";

const header = "type,id,garment,size,warmth,district,urgent,promised,handed_over";

// Drive 1's requests and then its donations, with a copy of each for every one of these endings.
function copies(drive, endings) {
  const rows = ["request", "donation"].flatMap(type => endings.flatMap(ending =>
    drive.filter(row => row[0] === type).map(row => [type, row[1] + ending, ...row.slice(2, 7), "", ""])));
  return [header, ...rows].join("\n");
}

await withTab(async tab => {
  // Each handover in a download, as in "R0001a G1314c".
  const marks = async () => (await tab.download()).filter(row => row[8] === "yes").map(row => `${row[1]} ${row[7]}`);
  const isRefused = async () => (await tab.texts(".toasts")).join().includes("marked nothing");
  const clickOn = async label => tab.mouse(await tab.find(label));

  async function showOnlyPromised() {
    for (const label of ["Filter by Status", "Matched", "A size up"]) await tab.click(label);
    await tab.input(tab.key("Escape"));
  }

  await tab.open();
  const drive = await tab.download();

  async function openLargeFile() {
    await tab.open();
    await tab.load(copies(drive, ["a", "b", "c", "d"]));
    await tab.run(() => {
      const [quantity, size, warmth] = document.querySelectorAll(".trials :is(input, select)");
      for (const [field, value] of [[quantity, "5"], [size, "xl"], [warmth, "light"]]) {
        field.value = value;
        for (const name of ["input", "change"]) field.dispatchEvent(new Event(name, { bubbles: true }));
      }
    });
    for (let trial = 0; trial < 3; trial++) await tab.click("Try this donation");
    assert.deepEqual(await tab.texts(".trials li"), Array(3).fill("5 coats, size XL, −10 °C Meets no more requests"));
  }

  console.log("The next row moves up under the second click.");
  await openLargeFile();
  await showOnlyPromised();
  await tab.input(await clickOn("Hand over R0001a"), await clickOn("Hand over R0002a"));
  assert.deepEqual([await isRefused(), await marks()], [true, ["R0001a G1314c"]]);
  await tab.click("Hand over R0002a");
  assert.deepEqual(await marks(), ["R0001a G1314c", "R0002a G0428a"]);

  console.log("The second row is promised another garment.");
  await openLargeFile();
  await tab.input(await clickOn("Hand over R0001a"), await clickOn("Hand over R0010a"));
  assert.deepEqual([await isRefused(), await marks()], [true, ["R0001a G1314c"]]);

  console.log("The button turns into Undo.");
  await openLargeFile();
  await tab.input(await clickOn("Hand over R0001a"), await clickOn("Hand over R0001a"));
  assert.deepEqual(await marks(), ["R0001a G1314c"]);
});
