// Which gathering is open in the editor.
import ../rules/plan { Gathering, Id }
import ./dragging
import ./planner

pub type Subject = fresh | existing(Gathering)

pub var subject: Subject? = none

pub fn add() { @subject = :fresh }

pub fn open(id: Id) { @subject = :existing(planner.plan.find(id) else return) }

// A browser ends a drag with a click, which isn't meant as one. A click by a key has no count.
pub fn click(id: Id, event: PointerEvent) {
  if event.click_count == 0 or not dragging.was_dragged { open(id) }
}

pub fn close() { @subject = none }
