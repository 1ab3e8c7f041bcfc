# Reviews

## 2027-01-07, at c248f31
**I found no bug.** The gaps below could hurt a user, and are for the owner to decide.

I read the code and its claims, and tried these from programs that import the package:
- README.md's three examples, the ticket's case 2, and releases of importers that have claims of their
  own, with a record and a recursive variant as payloads.
- Saves with odd payloads (NaN, `Int??`, defaults, empty records, deep JSON), odd names, and the
  longest delay and pause. Also a save cut short at every byte, and one written twice over.
- A chain of 1,000,000 actions: about 3 s through JSON, 2 s through bytes and 1 s to replace. Also
  200,000 objectors and approvers, 200,000 random links, 1.7 million links in layers, and 200,000
  small replacements after a huge one. Each took under a second.
- Changing the payload's type between an importer's releases, and loading a save in an earlier version.

### Gaps that README.md and NOTES.md didn't name
1. **Changing a payload's type stops the importer's build.** Save and load as README.md shows, with
   `data Refund is Json { amount: u32 }`, and run `stet accept`.
   - Add `note: Text? = none`, or a case to a variant inside it. Check fails with `old-bytes`: "The code
     that reads or writes `Draft` has changed". That field passes in a saved `List<Refund>`. The importer
     has to vouch for this package's code with `Draft:same`, and the old save then loads correctly.
   - Give it `version = 2` and an `upgrade`. Check fails with `no-format`, and says to put
     `is_saved = true` on the outermost type, which is this package's `Saved`. It works once that's
     wrapped, as a `format.Flat`, in a record of the importer's that says so.

   Nothing was misread. But README.md gives neither way out, and the first error also offers `Saved:lost`.
2. **A save that has lost one objection or one link loads.** Take `"bo":"no"` out of `objections`, and
   that action is released. Change `"relies_on":[1]` to `[]`, and a purge goes an hour before its backup.
   Each is a single change, while README.md only warns of "someone who alters several parts to match".
3. **One payload that can't be read back makes the whole save unreadable.** A `json.Tree` 101 levels
   deep, such as a request's 100 inside one list, is submitted and saved with no error. Loading then
   fails with `"waiting[1].draft.payload": isn't valid`, and the sound action beside it is out of reach too.
   The limit is Stet's, but NOTES.md's rule 8 says that a queue's own save can always be restored.

### Gaps that they name
4. **Replacing gets the same work past an objection.** Bo objects to "empty trash", which has a delay of
   24 hours. A replacing submit of the same draft with a delay of 0 is released at once. The ticket asks
   for this, so only the caller's check of who may replace protects Bo.
5. **Restoring an older save undoes a replacement.** Save, replace "60" with "30", and restore. The stale
   "60" is released, and the id that the correction had goes to the next submit.
6. **A save that has lost its `released` count isn't checked for lost actions.** With the backup's entry
   gone too, it loads, and the purge goes.
7. **After a rollback, plain `json.decode` releases a running action,** so it would be done twice.
   `json.decode_saved` refuses that save. I tried this with b4ef098.
8. **A refused replacing submit slows down with the actions on its subjects.** With 200,000 there and one
   running, each refusal takes 2.6 ms. The ticket only lets it slow down with what it cancels.

The owner has already accepted these, and they behave as described: a cancellation takes a dependent
that was added after its preview, an edit can't mend a period that a wrong clock set, and edits
look at all their dependents while any action has approvers. For the last, 1,000 edits at the head of a
chain of 200,000 go from 0.4 ms to 11 s once one unrelated action has an approver.
