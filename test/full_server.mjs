#!/usr/bin/env node
// Fills the built server's memory, which a scene can't do. The store then refuses most changes,
// starting with the busiest accounts', but has to let through Take back and Remove. It also
// lets through the deleting of a deck that was copied from, though that saves the deck's crew.
import assert from "node:assert/strict";
import { joined, post, send, start_server } from "./client.mjs";

await start_server({ STET_MEMORY: "24M" });
const [bea, fred, hana] = [await joined("bea"), await joined("fred"), await joined("hana")];
const details = { name: "🪚".repeat(80), width: "4'", depth: "4'" };
const id = await send(bea, "decks/start", { details, part: null });
const deck = () => send(bea, "decks/get", { id });
for (const [user, part] of [[fred, "framer"], [hana, "homeowner"]]) {
  await send(bea, "crew/invite", { id, part });
  const { code } = (await deck()).seats.find(seat => seat.part === part).invitation;
  await send(user, "crew/accept", { code });
}

const frame = { joists: [{ at: 384, is_doubled: false }] };
await send(fred, "layers/save_frame", { id, began_from: { joists: [] }, frame });
const { standing, prices_version } = await deck();
await send(hana, "approval/approve", { id, seen: { standing, prices_version, total: null } });
const source = await send(bea, "decks/start", { details, part: "framer" });
const { prices } = await deck();
await send(bea, "pricing/save", { id, began_from: prices, prices: { ...prices, tax: 1 }, copied_from: source });

// The store keeps each reply for a day, in case it was lost, and here those fill its memory.
async function rename_until_refused(user) {
  const id = await send(user, "decks/start", { details, part: null });
  const rename = () => post(user, "decks/update", { id, change: { was: details, now: details } });
  for (let round = 0; round < 2_000; round++) {
    const replies = await Promise.all(Array.from({ length: 16 }, rename));
    if (replies.some(reply => reply.status === 507)) return;
  }

  assert.fail("the server never filled up");
}

await Promise.all([rename_until_refused(bea), rename_until_refused(hana)]);
const before = await deck();
assert(before.standing.approved_at && before.seats[0].holder);
await send(hana, "approval/withdraw", { id, seen: before.standing });
await send(bea, "crew/remove", { id, seen: before.seats[0].holder });
const after = await deck();
assert(!after.standing.approved_at && !after.seats[0].holder);
await send(bea, "decks/delete", { id: source, seen: (await send(bea, "decks/get", { id: source })).standing });
process.exit(0);
