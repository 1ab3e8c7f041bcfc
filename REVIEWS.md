# Reviews

## 2027-01-07, at c248f31
**I found no bug.** The gaps below could hurt a user, and are for the owner to decide.

I read the code and its claims, and tried these from programs that import the package:
- README.md's three examples, the ticket's case 2, and releases of importers that have claims of their
  own, with a record and a recursive variant as payloads.
- Saves with odd payloads (NaN, `Int??`, defaults, empty records, deep JSON), odd names, and the
  longest delay and pause. Also a save cut short at every byte, and one written twice over.
- A chain of 1,000,000 actions: about 3 s through JSON, 2 s through bytes and 1 s to replace. Also
  200,000 objectors and approvers, 200,000 random links, 1.7 million links in layers, and 200,000
  small replacements after a huge one. Each took under a second.
- Changing the payload's type between an importer's releases, and loading a save in an earlier version.

### Gaps that README.md and NOTES.md didn't name
1. **Changing a payload's type stops the importer's build.** Save and load as README.md shows, with
   `data Refund is Json { amount: u32 }`, and run `stet accept`.
   - Add `note: Text? = none`, or a case to a variant inside it. Check fails with `old-bytes`: "The code
     that reads or writes `Draft` has changed". That field passes in a saved `List<Refund>`. The importer
     has to vouch for this package's code with `Draft:same`, and the old save then loads correctly.
   - Give it `version = 2` and an `upgrade`. Check fails with `no-format`, and says to put
     `is_saved = true` on the outermost type, which is this package's `Saved`. It works once that's
     wrapped, as a `format.Flat`, in a record of the importer's that says so.

   Nothing was misread. But README.md gives neither way out, and the first error also offers `Saved:lost`.
2. **A save that has lost one objection or one link loads.** Take `"bo":"no"` out of `objections`, and
   that action is released. Change `"relies_on":[1]` to `[]`, and a purge goes an hour before its backup.
   Each is a single change, while README.md only warns of "someone who alters several parts to match".
3. **One payload that can't be read back makes the whole save unreadable.** A `json.Tree` 101 levels
   deep, such as a request's 100 inside one list, is submitted and saved with no error. Loading then
   fails with `"waiting[1].draft.payload": isn't valid`, and the sound action beside it is out of reach too.
   The limit is Stet's, but NOTES.md's rule 8 says that a queue's own save can always be restored.

### Gaps that they name
4. **Replacing gets the same work past an objection.** Bo objects to "empty trash", which has a delay of
   24 hours. A replacing submit of the same draft with a delay of 0 is released at once. The ticket asks
   for this, so only the caller's check of who may replace protects Bo.
5. **Restoring an older save undoes a replacement.** Save, replace "60" with "30", and restore. The stale
   "60" is released, and the id that the correction had goes to the next submit.
6. **A save that has lost its `released` count isn't checked for lost actions.** With the backup's entry
   gone too, it loads, and the purge goes.
7. **After a rollback, plain `json.decode` releases a running action,** so it would be done twice.
   `json.decode_saved` refuses that save. I tried this with b4ef098.
8. **A refused replacing submit slows down with the actions on its subjects.** With 200,000 there and one
   running, each refusal takes 2.6 ms. The ticket only lets it slow down with what it cancels.

The owner has already accepted these, and they behave as described: a cancellation takes a dependent
that was added after its preview, an edit can't mend a period that a wrong clock set, and edits
look at all their dependents while any action has approvers. For the last, 1,000 edits at the head of a
chain of 200,000 go from 0.4 ms to 11 s once one unrelated action has an approver.

## 2027-01-07, a second review, at 900c661
**I found no bug.** The gaps below are new, and are for the owner to decide. Those above still stand.

I read the code, and tried what the first review didn't, from programs that import the package:
- A server that keeps its queue in Stet's store. Eight callers raced starts, cancellations and
  replacements over 300 actions, and it was then killed and restarted. Each was started or canceled once.
- 120,000 random steps in native code, JavaScript and WebAssembly, with ids past 2^53 and names such as
  `__proto__`. All three gave the same answers and the same saves.
- Each of the 15,040 one-bit changes to a busy save, in JSON and in bytes. None led to a panic. Also a save
  inside a save, and 200,000 random times and delays, each released at the right microsecond after a restart.
- Upgrading importers from five earlier versions, and loading what those had saved.
- Releasing importers that have claims, with seven more kinds of payload, and with one call at a time.
  Check refuses an importer that changes an action's fields or calls its internal methods.
- README.md's worker loop, with a bad job among good ones, a failing save and a large batch.
- The speed of calls on an action with a 10 MB payload and reasons, on a queue that once had 500,000
  actions, with a link repeated 1,000,000 times, and with 400,000 ties. None took much over a second.

### More gaps
9. **README.md's worker loop strands an action each time a save fails.** Copy `run_due`, with a `store`
   that calls `io.save`. Submit three actions that are due, and call it three times while the folder is
   missing. Each call fails, and leaves one more action running whose work never began. Once saves work
   again, those three aren't carried out, even after a restart, and it's too late to cancel or replace them.
   They do go after a `report_failed`. The text below the loop says to make that report, but the loop
   doesn't, and callers will copy the loop.
10. **An edit drops the links and subjects that its draft leaves out.** Bo objects to a backup, and a purge
    with no delay relies on it. After `revise(purge, Draft { payload: "purge old" }, now)`, the purge is
    released at once, without the backup. It's no longer found under its subject either. An edit replaces
    the whole draft by design, but README.md doesn't say so, and both lists default to empty.
11. **A repeated withdrawal removes a newer objection.** Bo objects to "pay 10", and withdraws. It's edited
    to "pay 10000", and he objects again. If his first withdrawal now arrives again, as a retried request
    can, it succeeds, and the payment goes when its period ends. An approval names its revision and a
    report names its attempt, but a withdrawal names only the party.
12. **One wrong digit in a save can make a waiting action read as released.** Action 1 is released, 2 is a
    backup that's an hour away, and 3 is a purge that relies on it. Change `"id":2` to `"id":1`. The counts
    still add up, so the save loads, and the purge goes. Of the one-bit changes above, 45 loaded and let an
    action go too soon, in JSON and bytes alike. This widens gap 2 from lost values to changed ones.
13. **The worker loop's cost grows with the square of a batch.** It saves the whole queue twice for each
    action, as README.md advises. Emptying a trash of 1,000 messages, with an action for each, makes 200 MB
    of JSON. For 10,000 it's 20 GB, and takes 15 s before any is written. README.md only says that `save`
    looks at every action, and doesn't mention starting several actions for each save.
14. **An importer of the first version has to call its saves lost in order to upgrade.** At 36716aa, use
    `json.decode_saved` and bytes, and run `stet accept`. After the upgrade, check fails with four `old-bytes`
    errors. For two, the only ways out that it offers an importer are `Saved:lost` and deleting saved/. The
    old saves do load after `Saved:lost`. An importer that used plain `json.decode`, as that version's
    README.md said to, upgrades cleanly, and so do those of the four later versions.

## Since those reviews
Gaps 2 and 9 to 13 have been fixed. The checksum also closes gap 6, for a save that has one. Rule 8 in
NOTES.md now allows for gap 3. The rest stand.
