// Reads a screenshot by brightness alone, as someone would who can't tell colors apart.
import { inflateSync } from "node:zlib";

const linear = Array.from({ length: 256 }, (_, byte) => byte <= 10 ? byte / 3294.6 : ((byte / 255 + 0.055) / 1.055) ** 2.4);

// WCAG's ratio, from 1 to 21. It asks 4.5 of text, and 3 of anything else that has to be seen.
export const contrast = (a, b) => (Math.max(a, b) + 0.05) / (Math.min(a, b) + 0.05);

// Places are in the page's pixels, each of which is `scale` of the picture's.
export function readPicture(png, scale) {
  const { bytes, stride, channels } = decode(png);
  function at(x, y) {
    const start = Math.floor(y * scale) * stride + 1 + Math.floor(x * scale) * channels;
    return 0.2126 * linear[bytes[start]] + 0.7152 * linear[bytes[start + 1]] + 0.0722 * linear[bytes[start + 2]];
  }

  function within({ x, y, width, height }) {
    const found = [];
    for (let down = 0; down < height; down += 1 / scale) {
      for (let across = 0; across < width; across += 1 / scale) found.push(at(x + across, y + down));
    }
    return found;
  }

  function contrastIn(box) {
    const sorted = Float64Array.from(within(box)).sort();
    return contrast(sorted[0], sorted.at(-1));
  }

  return { at, within, contrastIn };
}

// The share of places where two lists of pixels plainly differ.
export const difference = (a, b) => a.filter((pixel, i) => contrast(pixel, b[i]) >= 3).length / a.length;

// Each row of a PNG begins with a byte that says how its bytes were predicted from their neighbors.
function decode(png) {
  const channels = png[25] === 6 ? 4 : 3, stride = 1 + png.readUInt32BE(16) * channels, chunks = [];
  for (let at = 8; at < png.length; at += 12 + png.readUInt32BE(at)) {
    if (png.toString("latin1", at + 4, at + 8) === "IDAT") chunks.push(png.subarray(at + 8, at + 8 + png.readUInt32BE(at)));
  }

  const bytes = inflateSync(Buffer.concat(chunks));
  for (let row = 0; row < bytes.length; row += stride) {
    for (let at = row + 1; at < row + stride; at++) {
      const hasLeft = at > row + channels;
      const left = hasLeft ? bytes[at - channels] : 0, up = row ? bytes[at - stride] : 0;
      bytes[at] += predicted(bytes[row], left, up, hasLeft && row ? bytes[at - stride - channels] : 0);
    }
  }
  return { bytes, stride, channels };
}

function predicted(filter, left, up, corner) {
  switch (filter) {
    case 0: return 0;
    case 1: return left;
    case 2: return up;
    case 3: return (left + up) >> 1;
  }
  const error = guess => Math.abs(left + up - corner - guess);
  return [left, up, corner].reduce((best, guess) => error(guess) < error(best) ? guess : best);
}
