// A lemma for `Queue.revise`.

part of grace

// A list that has each action's direct dependents has the indirect ones too.
proof fn has_every_chain<T: Owned>(queue: Queue<T>, ids: [Id], id: Id) {
  require queue.is_with_dependents(ids, id)
  claim every chain: List<Id> {
    if queue.is_chain(chain) and chain[0] == id {
      every other in chain { ids.has(other) }
    }
  }
}
