// Loads a generated file and presses generated keys. After each one, all that the screen says below
// the chart has to be what a slow model says. The model uses none of the program's functions.
import extra/term_ui as ui
import ../cluster { Cluster, Job, Shutdown }
import ../model { Count, Length, Sample, Time, UnderWay }
import ./driver { Driver }

table Key | bytes: Str {
  up      | driver.up
  down    | driver.down
  home    | driver.home
  end     | driver.end
  space   | " "
  escape  | driver.escape
  rush    | "t"
  stop    | "x"
  extend  | "e"
  undo    | "u"
  reset   | "r"
  one     | "1"
  two     | "2"
  three   | "3"
}

// What README.md and NOTES.md say that the keys do.
type Desk {
  cluster: Cluster,
  in_file: List<Job>,
  loaded: List<Job>,
  jobs: List<Job>,
  selected: Size,
  is_carrying: Bool = false,
  has_carried: Bool = false,
  was_refused: Bool = false,
  earlier: List<(List<Job>, Size)> = [],
}

fn Desk.press(edit self, key: Key) {
  @was_refused = false
  match key {
    :up => @go_to(max(@selected - 1, 0))
    :down => @go_to(min(@selected + 1, @jobs.size - 1))
    :home => @go_to(0)
    :end => @go_to(@jobs.size - 1)
    :space => if @is_carrying { @put_down() } else { @is_carrying = not @is_running(@selected) }
    :escape => if @is_carrying { @undo() }
    :rush => @move_to(0)
    :stop => @stop()
    :extend => @extend()
    :undo => @undo()
    :reset => @reset()
    :one => @cut(0)
    :two => @cut(1)
    :three => @cut(2)
  }
}

fn Desk.is_running(self, position: Size) -> Bool { @jobs[position].started is not none }

fn Desk.is_stopped(self, position: Size) -> Bool {
  not @is_running(position) and @loaded[@loaded_position(position)].started is not none
}

fn Desk.rank_text(self, position: Size) -> Text {
  if @is_running(position) { return "run" }
  "{if @is_stopped(position) { "✗" } else { "" }} {@jobs[..position + 1].count(job => job.started is none)}"
}

fn Desk.put_down(edit self) { (@is_carrying, @has_carried) = (false, false) }

fn Desk.go_to(edit self, position: Size) {
  if @is_carrying { @move_to(position) } else { @selected = position }
}

fn Desk.move_to(edit self, wanted: Size) {
  if @is_running(@selected) { return }
  var position = wanted
  while @is_running(position) { position += 1 }
  if position == @selected { return }
  if not @has_carried { @earlier.push((@jobs, @selected)) }
  job = @jobs.remove(@selected)
  @jobs.insert(position, job)
  (@selected, @has_carried) = (position, @is_carrying)
}

fn Desk.stop(edit self) {
  if not @is_running(@selected) { return }
  @earlier.push((@jobs, @selected))
  Job { name, owner, machines, limit, .. } = @jobs.remove(@selected)
  @jobs.push(Job { name, owner, machines, limit })
  @selected = @jobs.size - 1
}

fn Desk.extend(edit self) {
  @put_down()
  job = Job { ..@jobs[@selected], limit: @jobs[@selected].limit + 60 }
  if job.started is some(started) {
    for minute in 0..started + job.limit {
      if @cluster.shutdowns.any(down => down.start <= minute < down.end) { @was_refused = true }
    }
  }

  if @was_refused { return }
  @earlier.push((@jobs, @selected))
  @jobs[@selected] = job
  running = @in_file
    .filter_map(line => @jobs.first_where(each => each.name == line.name))
    .filter(each => each.started is not none)
  @jobs = listed(running + @jobs.filter(each => each.started is none))
  @selected = @jobs.find(job) else panic("no job is lost")
}

// Puts the running jobs first, the soonest to end at the top. Ties and the rest keep their order.
fn listed(jobs: [Job]) -> List<Job> {
  jobs.sorted_by(job => if job.started is some(start) {
    start + job.limit
  } else {
    Int.max_value()
  })
}

fn Desk.undo(edit self) {
  if @has_carried or not @is_carrying {
    if @earlier.pop() is some((jobs, selected)) { (@jobs, @selected) = (jobs, selected) }
  }

  @put_down()
}

fn Desk.reset(edit self) {
  @put_down()
  if @jobs == @loaded { return }
  @earlier.push((@jobs, @selected))
  @selected = @loaded_position(@selected)
  @jobs = @loaded
}

fn Desk.cut(edit self, choice: Size) {
  offers = model.offers(@cluster, @jobs, @selected)
  if choice >= offers.size { return }
  @put_down()
  @earlier.push((@jobs, @selected))
  @jobs[@selected].limit = offers[choice].limit
}

fn Desk.loaded_position(self, position: Size) -> Size {
  @loaded.find_where(job => job.name == @jobs[position].name) else panic("no job is made up")
}

fn Desk.start(self, position: Size) -> Int { model.starts(@cluster, @jobs)[position] }

fn Desk.delay(self, position: Size) -> Int {
  @start(position) - model.starts(@cluster, @loaded)[@loaded_position(position)]
}

const day = 24 * 60
const days: List<Text> = ["Sun 10", "Mon 11", "Tue 12", "Wed 13"]

// These queues begin at midnight on Monday. Their past is the evening before.
fn clock(since_monday: Int) -> Text {
  minute = (since_monday + day) % day
  "{(minute / 60).zero_pad(2)}:{(minute % 60).zero_pad(2)}"
}

fn date(minute: Int) -> Text { "{days[(minute + day) / day]} Jan {clock(minute)}" }

fn file_date(minute: Int) -> Text { "2027-01-{if minute < 0 { 10 } else { 11 }} {clock(minute)}" }

fn machine_hours(minutes: Int) -> Text {
  var hours = 0
  while hours * 60 < minutes { hours += 1 }
  hours.with_noun("machine-hour")
}

fn length(minutes: Int) -> Text {
  if minutes < 60 { return "{minutes}m" }
  if minutes >= day {
    return "{minutes / day}d{if minutes % day == 0 { "" } else { length(minutes % day) }}"
  }

  if minutes % 60 == 0 { "{minutes / 60}h" } else { "{minutes / 60}h{minutes % 60}m" }
}

fn signed(delay: Int) -> Text {
  if delay == 0 { "" } else if delay > 0 { "+{length(delay)}" } else { "-{length(-delay)}" }
}

fn Desk.queue_line(self, position: Size) -> Text {
  job = @jobs[position]
  grip = if @is_carrying and position == @selected { "↕" } else { "" }
  gain = job.limit - @loaded[@loaded_position(position)].limit
  mark = if gain < 0 { "*" } else if gain > 0 { "+" } else { "" }
  is_in_gap = not @is_running(position)
    and model.starts(@cluster, @jobs)[..position].any(above => above > @start(position))
  cut = if model.offers(@cluster, @jobs, position).first() is some(offer) {
    length(offer.limit)
  } else {
    ""
  }

  "{@rank_text(position)} {grip} {job.name} {job.owner} {job.machines} {mark}{length(job.limit)} "
    + "{date(@start(position))} {if is_in_gap { "yes" } else { "" }} {signed(@delay(position))} {cut}"
}

fn Desk.offer_lines(self) -> List<Text> {
  job = @jobs[@selected]
  if job.started is some(started) {
    return [
      "Running: {job.name}",
      "It ends {date(started + job.limit)}.",
      "Stopping it would lose {machine_hours(job.machines * -started)}.",
    ]
  }

  offers = model.offers(@cluster, @jobs, @selected)
  start = @start(@selected)
  more = if offers.size > 3 { "(3 of {offers.size}: take one to see more)" } else { "" }
  var lines: List<Text> = ["Shorter limits for {@jobs[@selected].name} {more}"]
  if start == 0 {
    lines.push("It starts now.")
  } else if offers.is_empty() {
    lines.push("None would help. Enough machines aren't free any sooner.")
  }

  for at, offer in offers.first_items(3) {
    lines.push(
      "Press {at + 1}: with a limit of {length(offer.limit)} it starts {date(offer.start)}, "
        + "{length(start - offer.start)} sooner"
    )
  }

  lines
}

fn Desk.who_pays(self) -> Text {
  var totals = Map<Text, Int>()
  for position, job in @jobs {
    if @delay(position) > 0 {
      totals[job.owner] = (totals.get(job.owner) else 0) + @delay(position)
    }
  }

  if totals.is_empty() { return "nobody" }
  totals.entry_list()
    .sorted_by(total => -total.value)
    .map(total => "{total.key} {signed(total.value)}")
    .join(", ")
}

fn Desk.work_lost(self) -> Text {
  stopped = @loaded.filter(
    job => job.started is not none
      and @jobs.any(now => now.name == job.name and now.started is none)
  )
  if stopped.is_empty() { return "" }
  minutes = stopped.sum(job => job.machines * -(job.started else panic("it was running")))
  "Work lost: {machine_hours(minutes)} (✗ marks a stopped job)"
}

fn Desk.change_lines(self) -> List<Text> {
  changed =
    List.filled_by(@jobs.size, position => position).filter(position => @delay(position) != 0)
  if @jobs == @loaded {
    return [
      "Changed starts",
      "None so far. Select a job and press t to rush it, or Space to pick it up.",
    ]
  }

  if changed.is_empty() {
    return ["Changed starts", @work_lost(), "None. Every job starts when it did before."]
  }

  later = changed.count(position => @delay(position) > 0)
  sooner = changed.count(position => @delay(position) < 0)
  var lines: List<Text> = ["Changed starts: {later} later, {sooner} sooner tab to scroll"]
  lines.push(@work_lost())
  lines.push("Who pays: {@who_pays()}")
  for position in changed.sorted_by(each => -@delay(each)) {
    (job, start, delay) = (@jobs[position], @start(position), @delay(position))
    starts = "{date(start - delay)} → {date(start)}"
    lines.push("{@rank_text(position)} {job.name} {job.owner} {starts} {signed(delay)}")
  }

  lines
}

fn Desk.refusal(self) -> Text {
  if @was_refused { "No extra hour: the job would run into a shutdown." } else { "" }
}

fn file_of(cluster: Cluster, jobs: [Job]) -> Text {
  var text = "machines 5\nnow 2027-01-11 00:00\n"
  for down in cluster.shutdowns {
    text.add("shutdown {file_date(down.start)} {down.end - down.start}m\n")
  }

  for job in jobs {
    words = "{job.name} {job.owner} {job.machines} {job.limit}m"
    text.add(
      if job.started is some(start) {
        "running {words} {file_date(start)}\n"
      } else {
        "job {words}\n"
      }
    )
  }

  text
}

// Leaves out rules, blank lines and the widths of columns.
fn plain(lines: [Text]) -> List<Text> {
  lines.map(line => line.replace("─", " ").words().list().join(" ")).filter(line => line != "")
}

fn check_session(sample: Sample, keys: [Key]) {
  check_file(sample.cluster(), sample.waiting_jobs() + sample.running_jobs(), keys)
}

fn check_file(cluster: Cluster, in_file: [Job], keys: [Key]) {
  var program = Driver.new(file_of(cluster, in_file), columns: 100, rows: 90)
  var desk = Desk {
    cluster,
    in_file,
    loaded: listed(in_file),
    jobs: listed(in_file),
    selected: in_file.count(job => job.started is not none),
  }

  for pressed in 0..=keys.size {
    if pressed > 0 { desk.press(keys[pressed - 1]) }
    frame = if pressed > 0 { program.press(keys[pressed - 1].bytes) } else { program.draw() }
    lines = plain(frame.text().lines().map(line => "{line}"))
    header = lines.find_where(line => line.starts_with("Rank")) else panic("the queue is drawn")
    queue = List.filled_by(desk.jobs.size, position => desk.queue_line(position))

    // The last line only names the keys.
    expect lines[header + 1..lines.size - 1]
      == plain(queue + desk.offer_lines() + desk.change_lines() + [desk.refusal()])
    expect plain([ui.highlighted_text(frame)]) == plain([queue[desk.selected]])
  }
}

// Twelve waiting jobs, five running ones and their changes fit on the screen with no scrolling.
type Requests = List<(Count, Length)> where 1 <= it.size <= 12
type Keys = List<Key> where it.size <= 30

test "after any keys on any small file, the screen says what the model does" (
  requests: Requests,
  shutdowns: List<(Time, Length)>,
  under_way: List<UnderWay>,
  keys: Keys,
) {
  check_session(Sample { requests, shutdowns }, keys)
  check_session(Sample { requests, shutdowns, under_way }, keys)
}

// Generated queues seldom have so many gaps, nor generated keys each of these sequences.
test "after any three keys on a queue with many gaps, the screen says what the model does" {
  sample = Sample {
    requests: [(3, 9), (5, 6), (2, 12), (1, 2)],
    shutdowns: [(1, 1), (4, 1), (8, 1), (13, 1)],
  }

  check_session(sample, [:down, each(Key.all), each(Key.all), each(Key.all), :up, :undo, :undo])
}

// Generated keys seldom reach a running job, or do much with one that they've stopped.
test "after any two keys on a running or a stopped job, the screen says what the model does" {
  sample = Sample {
    requests: [(5, 6), (2, 12), (1, 2)],
    shutdowns: [(-4, 4), (14, 1)],
    under_way: [(2, 40, 9), (1, 0, 3), (1, 25, 3)],
  }

  first: List<Key> = each([:up], [:up, :stop], [:home, :stop, :home, :stop])
  check_session(sample, first + [each(Key.all), each(Key.all), :home, :stop, :undo, :undo, :reset])
}

type HalfHours = Int where 1 <= it <= 4
type RunningKey = Key where it is :up | :down | :extend | :stop | :undo | :reset
type RunningKeys = List<RunningKey> where it.size <= 12

// The running jobs above have only minutes left, so an hour never brings one level with another or
// just up to a shutdown.
test "after any keys on running jobs that end on the half hour, the screen says what the model does" (
  times_left: [HalfHours; 3],
  pause: HalfHours,
  keys: RunningKeys,
) {
  var jobs: List<Job> = [Job { name: "wide", owner: "ann", machines: 4, limit: 5 }]
  for at, left in times_left {
    jobs.push(Job { name: "run{at}", owner: "bob", machines: 1, limit: 1 + 30 * left, started: -1 })
  }

  start = 90 + 30 * pause
  cluster = Cluster { machines: 5, shutdowns: [Shutdown { start, end: start + 5 }] }
  first: List<Key> = [:home, :extend]
  check_file(cluster, jobs, first + keys.map(key => key))
}
