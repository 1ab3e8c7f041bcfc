// Lets a Queue find some of its waiting and running actions without looking at the rest.

part of grace

type Indexes {
  by_subject: Index<Subject> = Index.new(),
  with_approvers: Set<Id> = Set(),
  running: Set<Id> = Set(),
  stalled: Set<Id> = Set(),
}

fn Indexes.add<T: Owned>(edit self, action: Action<T>) {
  @by_subject.add_all(action.draft.subjects, action.id)
  if not action.approvers.is_empty() { @with_approvers.add(action.id) }
  if action.is_running() { @running.add(action.id) }
  if action.is_stalled() { @stalled.add(action.id) }
}

fn Indexes.remove<T: Owned>(edit self, action: Action<T>) {
  @by_subject.remove_all(action.draft.subjects, action.id)
  @with_approvers.swap_remove(action.id)
  if action.is_running() { @running.swap_remove(action.id) }
  if action.is_stalled() { @stalled.swap_remove(action.id) }
}
