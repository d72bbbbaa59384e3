// The queue's columns, and how wide each is. The changed starts use the same widths.
import extra/term_ui as ui
import extra/tui
import ../app { App }
import ../rehearsal { Rehearsal }
import ../times
import ./look { carried_mark, scroll_bar_width, stopped_mark, wide_screen }

// They go from left to right. Only a wide screen has `offer`.
pub table QueueColumn | title: Str    | align: ui.Align {
  rank                | "Rank"        | :right
  name                | "Job"         | :left
  owner               | "Owner"       | :left
  machines            | "Machines"    | :right
  limit               | "Limit"       | :right
  start               | "Starts"      | :left
  gap                 | "Gap"         | :left
  change              | "Change"      | :right
  offer               | "Sooner with" | :right
}

// The columns that a screen has, in order.
pub type Widths = Map<QueueColumn, Size>

// On a screen that's too narrow even for this, the columns on the right are cut off.
const least_room_for_names = 12

// Each gets what its longest needs. If there isn't room for that, the names share what the other
// columns leave, and the owner gets less than half.
pub fn widths_for(app: App, screen_columns: Size) -> Widths {
  longest = longest_in(app.rehearsal)
  shown = QueueColumn.all.filter(column => column is not :offer or screen_columns >= wide_screen)
  var widths: Widths = Map.of(shown, column => (column, column.full_width(app, longest)))

  (name, owner) = (widths[:name], widths[:owner])
  spaces = shown.size - 1
  taken = widths.values().sum() - name - owner + spaces + scroll_bar_width
  room = max(screen_columns - taken, least_room_for_names)
  widths[:owner] = min(owner, max(room - name, room * 2 / 5))
  widths[:name] = min(name, room - widths[:owner])
  widths
}

// The widths of the longest name and owner, and the longest limit in minutes.
type Longest { name: Size, owner: Size, limit: Int }

fn longest_in(rehearsal: Rehearsal) -> Longest {
  var name = 0, owner = 0, limit = 0
  for job in rehearsal.loaded.jobs {
    name = max(name, tui.display_width(job.name))
    owner = max(owner, tui.display_width(job.owner))
    limit = max(limit, job.limit)
  }

  for job in rehearsal.current.jobs { limit = max(limit, job.limit) }
  Longest { name, owner, limit }
}

// Room for the column's title, and for anything that its cells could hold.
fn QueueColumn.full_width(self, app: App, longest: Longest) -> Size {
  loaded = app.rehearsal.loaded
  cells = match self {
    :rank => {
      mark = if loaded.has_running_jobs() { stopped_mark.char_count() } else { 0 }
      max(mark + "{loaded.jobs.size}".size, " ".size + @title.size)
    }
    :name => carried_mark.char_count() + max(longest.name, @title.size)
    :owner => longest.owner
    :machines => "{loaded.cluster.machines}".size
    :limit => "*".size + length_width(longest.limit)
    :start => times.date_width
    :gap => "yes".size
    // There's always room for 999 days, so that an edit seldom moves the columns.
    :change => "+".size + length_width(max(app.report.end, 999 * times.day))
    :offer => length_width(longest.limit)
  }

  max(cells, @title.size)
}

// Room for any length of time up to this one. A shorter one may take more, as 13d22h15m does than
// 14d.
fn length_width(minutes: Int) -> Size { "{minutes / times.day}d23h59m".size }
