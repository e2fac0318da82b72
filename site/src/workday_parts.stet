// The blocks that an editor's day is drawn with. Side by side, each is as wide as its part of the
// day.
import time { Date }
import ../../src/plans { Task, Workday }
import ./book_parts { hue_of }

pub view WorkdayBlocks(day: Workday, today: Date) {
  if day.holiday is some(name) { <span class="holiday">{name}</span> }
  for task in day.tasks { <TaskBlock task={task} has_ended={day.date < today}/> }
  if day.free > 0 {
    <span class="free" style.flex-grow={day.free}>"{day.free} h free"</span>
  } else if day.planned == 0 and day.holiday is none {
    <span class="muted">
      if day.date < today or day.hours > 0 { "No books" } else { "Off" }
    </span>
  }
}

pub view TaskBlock(task: Task, has_ended: Bool) {
  <a
    class="task"
    class.ended={has_ended}
    href="/books/{task.book_id}"
    data-tip={task.title}
    style.--hue={hue_of(task.book_id)}
    style.flex-grow={task.hours}
  >
    <b>"{task.hours} h"</b> " " <span class="name">{task.title}</span>
  </a>
}
