// Decides who does what in each step of a procession. Guests are numbered from 0, in the order
// that they first stood, and so are places, from the sea backward.
import ./naming { key, spelling }

pub const frames_per_step = 32
pub const most_guests = 12

// A river enters from the front place, or from the second once it has been nodded ahead. Its place
// is then the gap that the queue moves up into.
pub type Action = wait | nod | enter(place: Size) | move_up(gap: Size)

// The queue holds those who are on land as the step begins, nearest the sea first.
pub data Step { action: Action, queue: List<Size> }

pub fn Step.enters(self, guest: Size) -> Bool {
  @action is :enter(place) and @queue.get(place) == guest
}

// `goes_ahead` says of each guest whether it's nodded ahead when it reaches second place.
pub fn plan(goes_ahead: [Bool]) -> List<Step> {
  // Everyone goes in exactly once.
  claim every guest in 0..goes_ahead.size { result.count(step => step.enters(guest)) == 1 }

  var queue: List<Size> = List.filled_by(goes_ahead.size, guest => guest)
  var steps: List<Step> = [Step { action: :wait, queue }]
  while not queue.is_empty() {
    // Each guest has either gone in or is still in the queue.
    invariant every guest in 0..goes_ahead.size {
      steps.count(step => step.enters(guest)) + queue.count(other => other == guest) == 1
    }

    place = if queue.size > 1 and goes_ahead[queue[1]] { 1 } else { 0 }
    if place == 1 { steps.push(Step { action: :nod, queue }) }
    steps.push(Step { action: :enter(place), queue })
    queue.remove(place)
    if queue.size > place { steps.push(Step { action: :move_up(place), queue }) }
  }

  steps
}

pub type Refusal = too_many | not_in_queue(name: Text) | already_first(name: Text)

// There's a name for each guest.
pub type Timetable { pub readonly names: List<Text>, pub readonly steps: List<Step> }

pub fn Timetable.new(names: [Text], ahead: [Text]) -> Timetable {
  require names.size > 0

  var keys = Set<Text>(), guests = List<Text>()
  for name in names {
    if keys.add(key(name)) { guests.push(spelling(name)) }
  }

  if guests.size > most_guests { fail Refusal.too_many }
  var goes_ahead = List.filled(guests.size, false)
  for name in ahead {
    guest = keys.keys().find(key(name)) else fail Refusal.not_in_queue(spelling(name))
    if guest == 0 { fail Refusal.already_first(spelling(name)) }
    goes_ahead[guest] = true
  }

  Timetable { names: guests, steps: plan(goes_ahead) }
}

// This is the one frame that follows the steps.
pub fn Timetable.last_frame(self) -> Size { @steps.size * frames_per_step }

fn Timetable.caption(self, step: Step) -> Text {
  match step.action {
    :wait => "everyone waits"
    :nod => "{@names[step.queue[0]]} nods {@names[step.queue[1]]} ahead"
    :enter(place) => "{@names[step.queue[place]]} enters"
    :move_up(_) => "the queue moves up"
  }
}

fn is_line_break(char: Char) -> Bool {
  char is '\u{a}'..='\u{d}' | '\u{85}' | '\u{2028}' | '\u{2029}'
}

// Only what's printed loses its line breaks, since a river is made from the name that has them.
fn on_one_line(caption: Str) -> Text {
  Text.from_chars(caption.char_list().map(char => if is_line_break(char) { ' ' } else { char }))
}

pub fn Timetable.text(self) -> Text {
  var text = ""
  for index, step in @steps {
    text.add("{index * frames_per_step} {on_one_line(@caption(step))}\n")
  }

  text + "{@last_frame()} the end\n"
}
