// What the scripts share: starting the built server, and calling it as the page would.
import assert from "node:assert/strict";
import { spawn } from "node:child_process";
import { setTimeout as sleep } from "node:timers/promises";

let log = "";

export async function start_server(settings = {}) {
  const env = { ...process.env, SMTP: "log", ...settings };
  const server = spawn(process.env.PROGRAM, { env, stdio: ["ignore", "ignore", "pipe"], timeout: 240_000 });
  server.stderr.on("data", text => (log += text));
  process.on("exit", () => server.kill());
  await logged(/listening on/);
}

async function logged(pattern) {
  for (let tries = 0; tries < 600 && !pattern.test(log); tries++) await sleep(100);
  return log.match(pattern) ?? assert.fail(`the log has no ${pattern}:\n${log}`);
}

export async function post(user, name, args) {
  const reply = await fetch(`${process.env.URL}/_calls/${name}`, {
    method: "POST",
    headers: { "content-type": "application/json", "idempotency-key": crypto.randomUUID(), ...user },
    body: JSON.stringify(args),
  });
  user.cookie = reply.headers.get("set-cookie")?.split(";")[0] ?? user.cookie;
  return { status: reply.status, text: await reply.text() };
}

export async function send(user, name, args) {
  const { status, text } = await post(user, name, args);
  assert(status < 300, `${name} got ${status}: ${text}`);
  return text && JSON.parse(text);
}

export async function joined(name) {
  const user = { cookie: "" };
  const form = { name, email: `${name}@example.com`, password: "a-password" };
  await post(user, "account/join", { ...form, code: null });
  const [, code] = await logged(new RegExp(`to "${form.email}".*\\n.*mail: +(\\S+)\\n`));
  await send(user, "account/join", { ...form, code });
  return user;
}
