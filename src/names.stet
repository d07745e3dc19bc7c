// The names that a bench has given its tasks and locks. A number is always shown too, since names
// needn't be unique, and commands take the number.
import shared_state { Table, Visitor }
import ./records { LockId, Name, Subject, TaskId }

pub type Names { given: Table<Subject, Name> = Table() }

pub fn Names.new() -> Names { Names {} }

pub fn Names.visit_tables(edit self, edit visitor: Visitor) { @given.visit(edit visitor) }

// While a report is being sent, an edit copies all the names, so a mere repeat makes none.
pub fn Names.give(edit self, subject: Subject, name: Name) {
  if @given.get(subject) != name { @given.put(subject, name) }
}

pub fn Names.task(self, id: TaskId) -> Text { "task {id}{@suffix(:task(id))}" }

pub fn Names.lock(self, id: LockId) -> Text { "lock {id}{@suffix(:lock(id))}" }

fn Names.suffix(self, subject: Subject) -> Text {
  if @given.get(subject) is some(name) { " ({name})" } else { "" }
}
