#!/usr/bin/env node
// Prices and approves the largest deck on the built server: 200 joists, nearly 2,500 joints that
// make pieces of hundreds of lengths, and 20 lengths of board, listed in every wood and width.
// It then copies those prices to other decks.
import assert from "node:assert/strict";
import { joined, send, start_server } from "./client.mjs";

// This is what the page shows. Saved approvals are held to the search's answers, so read AGENTS.md
// before changing it.
const total = 1_223_274_074_00;

const list_of = (size, item) => Array.from({ length: size }, (_, i) => item(i));
const stock = list_of(20, i => 1152 + 181 * i);
const frame = { joists: list_of(200, i => ({ at: 57 * (i + 2), is_doubled: false })) };
const joint = (row, i) => ({ row, at: 57 * (15 * (i + 1) + ((row * (i + 1)) % 7)) + ((row * row + i * i) % 9) - 4 });
const joints = list_of(199, row => list_of(12, i => joint(row + 1, i))).flat();
const boards = { wood: "cedar", width: "narrow", gap: "tight", stock, joints };
const kinds = ["cedar", "pine", "redwood", "ipe", "composite"].flatMap(wood =>
  ["narrow", "standard", "wide"].flatMap(width => stock.map(length => ({ wood, width, length }))));
const prices = {
  boards: kinds.map((kind, i) => ({ kind, price: kind.length * (200 + ((i * 7) % 17)), on_hand: i % 5 })),
  joist_foot: 999_999, box: 999_999, box_size: 1, spares: 25, tax: 24_999,
};

await start_server();
const [bea, fin, hana] = [await joined("bea"), await joined("fin"), await joined("hana")];
const id = await send(bea, "decks/start", { details: { name: "Pier", width: "60'", depth: "60'" }, part: "framer" });
const deck = () => send(bea, "decks/get", { id });
for (const [user, part] of [[fin, "finisher"], [hana, "homeowner"]]) {
  await send(bea, "crew/invite", { id, part });
  const { code } = (await deck()).seats.find(seat => seat.part === part).invitation;
  await send(user, "crew/accept", { code });
}

const save_prices = async prices =>
  send(bea, "pricing/save", { id, began_from: (await deck()).prices, prices, asked_about: 1 });

const { plan } = await deck();
await send(bea, "layers/save_frame", { id, began_from: plan.frame, frame });
await send(fin, "layers/save_boards", { id, began_from: plan.boards, boards });
await save_prices(prices);
const { standing, prices_version } = await deck();
await send(hana, "approval/approve", { id, seen: { standing, prices_version, total } });

await save_prices({ ...prices, tax: 0 });
assert.equal((await deck()).approved_total, total);
await save_prices({ ...prices, tax: 25_000 });
assert(!(await deck()).standing.approved_at);

// As many more decks as a day allows, each with a copy of that list.
const copies = [];
for (let i = 0; i < 49; i++) {
  const copy = await send(bea, "decks/start", { details: { name: "🪚".repeat(80), width: "60'", depth: "60'" }, part: null });
  const began_from = (await send(bea, "decks/get", { id: copy })).prices;
  await send(bea, "pricing/save", { id: copy, began_from, prices, copied_from: id });
  copies.unshift(copy);
}

assert.deepEqual((await send(bea, "decks/price_sources", { id })).map(it => it.id), copies);
await send(bea, "decks/delete", { id, seen: (await deck()).standing });
const { entries } = await send(bea, "history/list", { id: copies[0], before: null });
assert.equal(entries[0].what.saved_copied_prices.name, "Pier");
process.exit(0);
