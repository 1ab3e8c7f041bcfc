// Lets a Queue find some of its waiting and running actions without looking at the rest.

part of grace

type Indexes {
  by_subject: Index<Subject> = Index.new(),
  with_approvers: Set<Id> = Set(),
  running: Set<Id> = Set(),
  stalled: Set<Id> = Set(),
}

fn Indexes.of<T: Owned>(unreleased: Map<Id, Action<T>>) -> Indexes {
  proved require every id, action in unreleased { action.id == id }
  claim every subject: Subject, id: Id {
    result.by_subject.has(subject, id) == affects_in(unreleased, id, subject)
  }

  claim every id: Id {
    result.with_approvers.has(id) == has_approvers_in(unreleased, id)
  }

  claim every id: Id { result.running.has(id) == is_running_in(unreleased, id) }
  claim every id: Id { result.stalled.has(id) == is_stalled_in(unreleased, id) }

  var indexes = Indexes {}
  for _, action in unreleased {
    invariant every subject: Subject, id: Id {
      indexes.by_subject.has(subject, id)
        == (not _rest.has(id) and affects_in(unreleased, id, subject))
    }

    invariant every id: Id {
      indexes.with_approvers.has(id) == (not _rest.has(id) and has_approvers_in(unreleased, id))
    }

    invariant every id: Id {
      indexes.running.has(id) == (not _rest.has(id) and is_running_in(unreleased, id))
    }

    invariant every id: Id {
      indexes.stalled.has(id) == (not _rest.has(id) and is_stalled_in(unreleased, id))
    }

    indexes.add(action)
  }

  indexes
}

fn Indexes.add<T: Owned>(edit self, action: Action<T>) {
  @by_subject.add_all(action.draft.subjects, action.id)
  if not action.approvers.is_empty() { @with_approvers.add(action.id) }
  if action.is_running() { @running.add(action.id) }
  if action.is_stalled() { @stalled.add(action.id) }
}

fn Indexes.remove<T: Owned>(edit self, action: Action<T>) {
  @by_subject.remove_all(action.draft.subjects, action.id)
  @with_approvers.swap_remove(action.id)
  if action.is_running() { @running.swap_remove(action.id) }
  if action.is_stalled() { @stalled.swap_remove(action.id) }
}
