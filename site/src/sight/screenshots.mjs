#!/usr/bin/env node
// Answers the Screenshots port of camera.tests. A page test can save a screenshot, but it can't
// read a real file, so this reads it back. It knows nothing about kitchens.
import { readFileSync } from "node:fs";
import { createInterface } from "node:readline";
import { inflateSync } from "node:zlib";

function paeth(left, up, corner) {
  const guess = left + up - corner;
  const [toLeft, toUp, toCorner] = [left, up, corner].map((byte) => Math.abs(guess - byte));
  return toLeft <= toUp && toLeft <= toCorner ? left : toUp <= toCorner ? up : corner;
}

// How each of PNG's five filters predicts a byte from its neighbors.
const filters = [() => 0, (left) => left, (_, up) => up, (left, up) => (left + up) >> 1, paeth];

function decode(png) {
  const [width, height] = [png.readUInt32BE(16), png.readUInt32BE(20)];
  const channels = { 2: 3, 6: 4 }[png[25]];
  if (png[24] !== 8 || !channels || png[28] !== 0) throw new Error("it's not a plain 8-bit PNG");

  const chunks = [];
  for (let at = 8; at < png.length; at += 12 + png.readUInt32BE(at)) {
    if (png.toString("latin1", at + 4, at + 8) !== "IDAT") continue;
    chunks.push(png.subarray(at + 8, at + 8 + png.readUInt32BE(at)));
  }

  const filtered = inflateSync(Buffer.concat(chunks));
  const stride = width * channels;
  const bytes = new Uint8Array(stride * height);
  for (let y = 0; y < height; y++) {
    const row = y * (stride + 1);
    const predict = filters[filtered[row]];
    for (let x = 0; x < stride; x++) {
      const at = y * stride + x;
      const left = x >= channels ? bytes[at - channels] : 0;
      const up = y > 0 ? bytes[at - stride] : 0;
      const corner = x >= channels && y > 0 ? bytes[at - stride - channels] : 0;
      bytes[at] = filtered[row + 1 + x] + predict(left, up, corner);
    }
  }

  return { width, height, channels, bytes };
}

// Cuts a length into equal cells. For each, lists the pixels under it, with the share that each has.
function cells(start, length, count) {
  const size = length / count;
  return Array.from({ length: count }, (_, i) => {
    const [from, to] = [start + i * size, start + (i + 1) * size];
    const shares = [];
    for (let pixel = Math.floor(from); pixel < to - 1e-6; pixel++) {
      shares.push([pixel, (Math.min(to, pixel + 1) - Math.max(from, pixel)) / size]);
    }

    return shares;
  });
}

// A test often samples one screenshot many times.
let latest = { png: Buffer.alloc(0) };

function sample(name, { x, y, width, height }, columns, rows) {
  const png = readFileSync(`tmp/screenshots/${name}.png`);
  if (!png.equals(latest.png)) latest = { png, ...decode(png) };
  if (x < 0 || y < 0 || x + width > latest.width || y + height > latest.height) {
    throw new Error("that area isn't all in the window");
  }

  const means = [];
  const across = cells(x, width, columns);
  for (const row of cells(y, height, rows)) {
    for (const column of across) {
      for (let channel = 0; channel < 3; channel++) {
        let mean = 0;
        for (const [top, tall] of row) {
          for (const [left, wide] of column) {
            mean += tall * wide * latest.bytes[(top * latest.width + left) * latest.channels + channel];
          }
        }

        means.push(Math.round(mean));
      }
    }
  }

  return Buffer.from(means).toString("base64");
}

for await (const line of createInterface({ input: process.stdin })) {
  const call = JSON.parse(line);
  try {
    console.log(JSON.stringify({ ok: "reset" in call ? null : sample(...call.args) }));
  } catch (error) {
    console.log(JSON.stringify({ stop: `${call.args[0]}.png: ${error.message}` }));
  }
}
