// A mail program that puts a grace period on sending, on emptying the trash and on a risky setting.
// It makes up the times, so that it needn't wait. A real one passes Clock.now().
//
// The prover only proves a loop for a program that builds it, so this calls `release` and
// `restore`, and not just what the story needs.

import grace { Draft, Queue, Saved }
import json { Json }
import ./worker

// What to do is stored as data, and carried out when it's released.
type Task =
  | send(Text)
  | archive_thread
  | back_up
  | empty_trash
  | turn_off_two_factor
  | set_timeout(Int)

Task is Json

fn describe(task: Task) -> Text {
  match task {
    :send(message) => "send \"{message}\""
    :archive_thread => "archive the thread"
    :back_up => "back up the mailbox"
    :empty_trash => "empty the trash"
    :turn_off_two_factor => "turn off two-factor sign-in"
    :set_timeout(seconds) => "set the timeout to {seconds}"
  }
}

fn carry_out(edit queue: Queue<Task>, now: Moment) {
  for action in queue.release(now) { Console.print("  Done: {describe(action.draft.payload)}") }
}

fn load(text: Str) -> Queue<Task> { Queue.restore(json.decode_saved<Saved<Task>>(text)) }

// A real program keeps the text in a file.
fn restart(edit queue: Queue<Task>) { queue = load(json.encode(queue.save())) }

fn undo_a_send(edit queue: Queue<Task>, now: Moment) {
  Console.print("Ann sends a reply that archives its thread, and then presses Undo.")
  reply = queue.submit(Draft { payload: :send("I quit"), subjects: ["outbox"] }, 30s, now)
  archive = Draft<Task> { payload: :archive_thread, subjects: ["inbox"], relies_on: [reply] }
  _ = queue.submit(archive, 0s, now)

  preview = queue.preview_cancel(reply)
  Console.print("  That takes {preview.actions.size} actions, on {preview.subjects.join(" and ")}")
  for action in queue.cancel(reply) { Console.print("  Undone: {describe(action.draft.payload)}") }

  Console.print("She sends another, and presses Undo a minute later.")
  thanks = queue.submit(Draft { payload: :send("Thanks"), subjects: ["outbox"] }, 30s, now)
  carry_out(edit queue, now + 30s)
  _ = queue.cancel(thanks) catch refusal { Console.print("  Refused: {refusal}") }
}

fn empty_the_trash(edit queue: Queue<Task>, now: Moment) {
  Console.print("She empties the trash after a backup, but Bo objects.")
  backup = queue.submit(Draft { payload: :back_up }, 1h, now)
  purge = queue.submit(Draft { payload: :empty_trash, relies_on: [backup] }, 10m, now)
  objection = queue.object(purge, "bo", "My receipts are in there")

  Console.print("The program restarts, and his objection still stands.")
  restart(edit queue)
  carry_out(edit queue, now + 1h)

  Console.print("Bo rescues his receipts, and withdraws.")
  _ = queue.withdraw_objection(purge, "bo", objection)
  carry_out(edit queue, now + 2h)
}

fn change_a_setting(edit queue: Queue<Task>, now: Moment) {
  Console.print("A risky change waits a day, unless Bo and Cy approve. Ann edits it as they do.")
  draft = Draft<Task> { payload: :turn_off_two_factor, subjects: ["account/ann"] }
  change = queue.submit(draft, 24h, now, approvers: ["bo", "cy"])
  shown = queue.get(change)?.revision else panic("it was just submitted")
  queue.approve(change, "bo", shown, now + 1m)
  queue.revise(change, Draft { ..draft, subjects: ["account/ann", "account/team"] }, now + 2m)
  queue.approve(change, "cy", shown, now + 3m) catch refusal {
    Console.print("  Refused: {refusal}")
  }

  Console.print("They both read the new version, and approve it.")
  shown_again = queue.get(change)?.revision else panic("it's still waiting")
  for party in ["bo", "cy"] { queue.approve(change, party, shown_again, now + 5m) }
  carry_out(edit queue, now + 5m)
}

fn correct_a_setting(edit queue: Queue<Task>, now: Moment) {
  Console.print("She sets a timeout, and corrects it with a change that has a shorter delay.")
  draft = Draft<Task> { payload: :set_timeout(60), subjects: ["timeout"] }
  _ = queue.submit(draft, 100s, now)
  correction = queue.submit_replacing(Draft { ..draft, payload: :set_timeout(30) }, 10s, now + 5s)
  for action in correction.canceled {
    Console.print("  Replaced: {describe(action.draft.payload)}")
  }

  carry_out(edit queue, now + 100s)
}

// The worker's loop does read the clock, by which these made-up times are long past.
fn send_in_batches(edit queue: Queue<Task>, now: Moment) {
  Console.print("She sends three invitations, and a worker takes two at a time.")
  for name in ["Bo", "Cy", "Di"] {
    _ = queue.submit(Draft { payload: :send("Come, {name}") }, 0s, now)
  }

  worker.run_due(
    edit queue,
    2,
    _ => Console.print("  Saved"),
    task => {
      Console.print("  Done: {describe(task)}")
      :done
    },
  )
}

fn main() {
  var queue = Queue<Task>.new()
  start = Moment.epoch()
  undo_a_send(edit queue, start)
  empty_the_trash(edit queue, start + 1h)
  change_a_setting(edit queue, start + 4h)
  correct_a_setting(edit queue, start + 5h)
  send_in_batches(edit queue, start + 6h)
}
