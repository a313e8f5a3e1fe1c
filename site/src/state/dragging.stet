// Carrying a gathering, or its shelter, to a place on the map.
import page
import widgets/toasts
import ../rules/campus { Hall, Place, Venue }
import ../rules/plan { Choice, Id }
import ./planner

pub type Part = venue | shelter
pub data Pin { id: Id, part: Part }

// Returns none if this pin doesn't belong in that kind of place.
pub fn Pin.choice(self, place: Place) -> Choice? {
  match @part {
    :venue => :venue(try Venue.of(place))
    :shelter => :shelter(try Hall.of(place))
  }
}

pub data Hold { pin: Pin, pointer: Int, x: F64, y: F64, slack: F64, over: Place? = none }

var hold: Hold? = none

// Whether the latest press turned into a drag, even one that was given up.
pub var was_dragged = false

pub live carried: Hold? = if @hold is some(hold) and @was_dragged { hold } else { none }
pub live pin = @carried?.pin
pub live target: Place? = if @carried is some(carried) { carried.over } else { none }

// A press that wanders fewer pixels than `slack` is only a click.
pub fn press(pressed: Pin, event: PointerEvent, slack: F64 = 5.0) {
  if event.button != 0 { return }

  // The map would otherwise take this as the start of a pan.
  event.stop_propagation()
  @was_dragged = false
  @hold = Hold { pin: pressed, pointer: event.id, x: event.client_x, y: event.client_y, slack }
}

pub fn move(event: PointerEvent) {
  held = held_by(event) else return
  (x, y) = (event.client_x, event.client_y)
  if not @was_dragged and (x - held.x).hypot(y - held.y) < held.slack { return }
  @was_dragged = true
  @hold = Hold { ..held, x, y, over: place_at(x, y) }
}

pub fn release(event: PointerEvent) {
  held = held_by(event) else return
  @hold = none
  place = held.over else return
  if held.pin.choice(place) is some(choice) {
    planner.choose(held.pin.id, choice)
  } else {
    toasts.show(hint(held.pin.part))
  }
}

pub fn cancel() { @hold = none }

pub table hint(part: Part) -> Str {
  :venue   => "A gathering goes on a lawn or in a hall."
  :shelter => "A shelter has to be a hall."
}

fn held_by(event: PointerEvent) -> Hold? {
  if @hold is some(hold) and hold.pointer == event.id { hold } else { none }
}

// A place that zooming has pushed out of the frame can't be dropped on.
fn place_at(x: F64, y: F64) -> Place? {
  if not covers("#campus", x, y) { return none }
  Place.all.first_where(place => covers("#place-{place.name}", x, y))
}

fn covers(selector: Str, x: F64, y: F64) -> Bool {
  box = page.rect(selector) else return false
  box.x <= x <= box.x + box.width and box.y <= y <= box.y + box.height
}

// A button that's let go in another window is never reported.
task cancel_on_leaving {
  loop {
    await Window.wait_for(["blur"])
    cancel()
  }
}
