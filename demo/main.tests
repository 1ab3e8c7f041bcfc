import system { FakeLog, FakeStdout }

const story = """
  Ann sends a reply that archives its thread, and then presses Undo.
    That takes 2 actions, on outbox and inbox
    Undone: send "I quit"
    Undone: archive the thread
  She sends another, and presses Undo a minute later.
    Done: send "Thanks"
    Refused: it's too late, since action 3 has been released
  She empties the trash after a backup, but Bo objects.
  The program restarts, and his objection still stands.
    Done: back up the mailbox
  Bo rescues his receipts, and withdraws.
    Done: empty the trash
  A risky change waits a day, unless Bo and Cy approve. Ann edits it as they do.
    Refused: the approval isn't for the action's current revision, 2
  They both read the new version, and approve it.
    Done: turn off two-factor sign-in
  She sets a timeout, and corrects it with a change that has a shorter delay.
    Replaced: set the timeout to 60
    Done: set the timeout to 30
  She sends three invitations, and a worker takes two at a time.
    Saved
    Done: send "Come, Bo"
    Done: send "Come, Cy"
    Saved
    Saved
    Done: send "Come, Di"
    Saved
  """

test "the demo tells its story" {
  var stdout = FakeStdout.new()
  code = with Console = edit stdout, Log = FakeLog.new() { main() }
  expect code == 0 and stdout.out.utf8_lossy() == "{story}\n"
}

test "a save from a later version isn't read as if it said less" {
  var queue = Queue<Task>.new()
  _ = queue.submit(Draft { payload: :empty_trash }, 0s, Moment.epoch())
  text = json.encode(queue.save())
  expect load(text).waiting().size == 1

  field = each(`"submitted":`, `"revision":`, `"payload":`)
  expect load(text.replace(field, `"only_older_than_days":30,` + field)) fails json.Error { .. }
}
