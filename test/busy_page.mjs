#!/usr/bin/env node
// Presses the table's buttons while the page is still busy with something earlier.
import assert from "node:assert/strict";
import { withTab } from "./support/chromium.mjs";

const header = "type,id,garment,size,warmth,district,urgent,promised,handed_over";

// Drive 1's requests and then its donations, with a copy of each for every one of these endings.
function copies(drive, endings) {
  const rows = ["request", "donation"].flatMap(type => endings.flatMap(ending =>
    drive.filter(row => row[0] === type).map(row => [type, row[1] + ending, ...row.slice(2, 7), "", ""])));
  return [header, ...rows].join("\n");
}

await withTab(async tab => {
  // Each handover in a download, as in "R0001a G1314c".
  const marks = async () => (await tab.download()).filter(row => row[8] === "yes").map(row => `${row[1]} ${row[7]}`);
  const isRefused = async () => (await tab.texts(".toasts")).join().includes("marked nothing");
  const clickOn = async label => tab.mouse(await tab.find(label));

  async function showOnlyPromised() {
    for (const label of ["Filter by Status", "Matched", "A size up"]) await tab.click(label);
    await tab.input(tab.key("Escape"));
  }

  await tab.open();
  const drive = await tab.download();

  async function openLargeFile() {
    await tab.open();
    await tab.load(copies(drive, ["a", "b", "c", "d"]));
    await tab.run(() => {
      const [quantity, size, warmth] = document.querySelectorAll(".trials :is(input, select)");
      for (const [field, value] of [[quantity, "5"], [size, "xl"], [warmth, "light"]]) {
        field.value = value;
        for (const name of ["input", "change"]) field.dispatchEvent(new Event(name, { bubbles: true }));
      }
    });
    for (let trial = 0; trial < 3; trial++) await tab.click("Try this donation");
    assert.deepEqual(await tab.texts(".trials li"), Array(3).fill("5 coats, size XL, −10 °C Meets no more requests"));
  }

  console.log("The next row moves up under the second click.");
  await openLargeFile();
  await showOnlyPromised();
  await tab.input(await clickOn("Hand over R0001a"), await clickOn("Hand over R0002a"));
  assert.deepEqual([await isRefused(), await marks()], [true, ["R0001a G1314c"]]);
  await tab.click("Hand over R0002a");
  assert.deepEqual(await marks(), ["R0001a G1314c", "R0002a G0428a"]);

  console.log("The second row is promised another garment.");
  await openLargeFile();
  await tab.input(await clickOn("Hand over R0001a"), await clickOn("Hand over R0010a"));
  assert.deepEqual([await isRefused(), await marks()], [true, ["R0001a G1314c"]]);

  console.log("The button turns into Undo.");
  await openLargeFile();
  await tab.input(await clickOn("Hand over R0001a"), await clickOn("Hand over R0001a"));
  assert.deepEqual(await marks(), ["R0001a G1314c"]);

  // What a row shows now, and so what a press of its button has to do.
  async function row(number) {
    const [text] = await tab.texts(`tbody tr:nth-child(${number})`);
    const [, id, garment] = text.match(/^(\S+) .* (G\d+):/), isUndo = text.endsWith("Undo");
    const mark = `${id} ${garment}`, label = `${isUndo ? "Undo" : "Hand over"} ${id}`;
    const apply = before => [...before.filter(it => it !== mark), ...isUndo ? [] : [mark]].sort();
    return { label, apply, point: await tab.find(label) };
  }

  // `plan` gives the first press, the second, and the row that each was made on, if any.
  async function expectAsShown(title, plan, prepare = async () => {}) {
    console.log(title);
    await tab.open();
    await tab.load(copies(drive, [""]));
    const before = await prepare().then(marks), { first, firstRow, second, secondRow } = await plan();
    await tab.input(first, second);
    const afterFirst = firstRow ? firstRow.apply(before) : before;
    const expected = await isRefused() ? afterFirst : secondRow.apply(afterFirst);
    assert.deepEqual(await marks(), expected);
  }

  async function showLastPage() {
    await showOnlyPromised();
    await tab.click("Page 57");
  }

  const handOverFirst = () => tab.click("Hand over R0001");

  // Two presses on the table's rows, which are numbered from 1.
  const pairs = [
    { title: "One row twice, as the next moves up", prepare: showOnlyPromised, firstNumber: 1, secondNumber: 1 },
    { title: "Two rows, as they move up", prepare: showOnlyPromised, firstNumber: 1, secondNumber: 2 },
    { title: "The last row, as its place is left empty", prepare: showLastPage, firstNumber: 1, secondNumber: 5 },
    { title: "An Undo, and another row", prepare: handOverFirst, firstNumber: 1, secondNumber: 2 },
    { title: "One Undo twice", prepare: handOverFirst, firstNumber: 1, secondNumber: 1 },
  ];

  for (const pointer of ["mouse", "finger"]) {
    for (const label of ["Next page", "Warmth", "Bayangol", "Deels", "Suppose it's answered", "Every garment"]) {
      await expectAsShown(`"${label}", and then a row, by ${pointer}.`, async () => {
        const secondRow = await row(2);
        return { first: await clickOn(label), second: tab[pointer](secondRow.point), secondRow };
      });
    }

    for (const { title, prepare, firstNumber, secondNumber } of pairs) {
      await expectAsShown(`${title}, by ${pointer}.`, async () => {
        const firstRow = await row(firstNumber), secondRow = await row(secondNumber);
        return { first: tab.mouse(firstRow.point), firstRow, second: tab[pointer](secondRow.point), secondRow };
      }, prepare);
    }
  }

  for (const key of ["Enter", " "]) {
    for (const isNextRow of [false, true]) {
      await expectAsShown(`Two presses of "${key}"${isNextRow ? ", with a Tab between" : ""}.`, async () => {
        const firstRow = await row(1), secondRow = await row(isNextRow ? 2 : 1);
        await tab.run(label => document.querySelector(`[aria-label="${label}"]`).focus(), firstRow.label);
        const second = [...isNextRow ? tab.key("Tab") : [], ...tab.key(key)];
        return { first: tab.key(key), firstRow, second, secondRow };
      });
    }
  }
});
