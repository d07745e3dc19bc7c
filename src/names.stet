// The names that a bench has given its tasks and locks. A number is always shown too, since names
// needn't be unique, and commands take the number.
import ./records { LockId, Name, Subject, TaskId }

pub type Names { given: Map<Subject, Name> = Map() }

pub fn Names.new() -> Names { Names {} }

pub fn Names.give(edit self, subject: Subject, name: Name) { @given[subject] = name }

pub fn Names.is_called(self, subject: Subject, name: Name) -> Bool { @given.get(subject) == name }

pub fn Names.task(self, id: TaskId) -> Text { "task {id}{@suffix(:task(id))}" }

pub fn Names.lock(self, id: LockId) -> Text { "lock {id}{@suffix(:lock(id))}" }

fn Names.suffix(self, subject: Subject) -> Text {
  if @given.get(subject) is some(name) { " ({name})" } else { "" }
}
