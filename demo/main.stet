// Broadcasters each need a buffer, the one channel and an empty studio, all at once. One of them
// crashes on the air, and what it held goes to the next in line.

import semset { Facility, Op, SetId, TaskId }

// The counters of the station's set.
const buffers = 0
const channels = 1
const people_in_studio = 2

// Everything is taken with undo, and given back with undo, so a crash in between loses nothing.
fn go_on_air() -> List<Op> {
  [
    Op.subtract(buffers).with_undo(),
    Op.subtract(channels).with_undo(),
    Op.wait_for_zero(people_in_studio),
    Op.add(people_in_studio).with_undo(),
  ]
}

fn sign_off() -> List<Op> {
  [
    Op.add(buffers).with_undo(),
    Op.add(channels).with_undo(),
    Op.subtract(people_in_studio).with_undo(),
  ]
}

// What a broadcaster does once its list has been applied.
fn broadcast(edit facility: Facility, station: SetId, task: TaskId, name: Str) {
  Console.print("{name} is on the air: {facility.values(station)}")
  if name == "Bo" {
    Console.print("{name} crashes")
    facility.kill(task)
  } else {
    // On an ordinary set, a task can always give back what it holds.
    _ = facility.submit(task, station, sign_off())
  }
}

fn main() {
  var facility = Facility.new(), names = Map<TaskId, Text>()
  station = facility.create_set([2, 1, 0])

  cleaner = facility.spawn()
  _ = facility.submit(cleaner, station, [Op.add(people_in_studio)])
  Console.print("The cleaner is in the studio: {facility.values(station)}")

  for name in ["Ann", "Bo", "Cy"] {
    task = facility.spawn()
    names[task] = name
    match facility.submit(task, station, go_on_air()) {
      :applied => broadcast(edit facility, station, task, name)
      :asleep => Console.print("{name} sleeps, holding nothing")
    }
  }

  Console.print("The cleaner leaves")
  _ = facility.submit(cleaner, station, [Op.subtract(people_in_studio)])

  // This is the scheduler. Each task that it resumes may wake more.
  while facility.next_wakeup() is some(wakeup) {
    match wakeup.outcome {
      :applied => broadcast(edit facility, station, wakeup.task, names[wakeup.task])
      :set_removed => Console.print("{names[wakeup.task]} finds the station closed")
    }
  }

  Console.print("Everything is back: {facility.values(station)}")
}
