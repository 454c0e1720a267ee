// Which pointer the bath listens to, when there are several.

// A mouse, a pen or a finger.
pub data Pointer { id: Int, is_finger: Bool }

pub type Grip {
  // The pointer that began the latest stroke.
  owner: Pointer? = none,

  // This lasts from a second finger until a touch that begins with no other down.
  pub readonly is_pinching: Bool = false,
}

pub fn Grip.new() -> Grip { Grip {} }

pub fn Grip.give_to(edit self, pointer: Pointer) { @owner = pointer }

pub fn Grip.add_finger(edit self, is_alone: Bool) { @is_pinching = not is_alone }

// A pinch takes back a finger's stroke, but not a mouse's or a pen's.
pub fn Grip.is_lost_to_pinch(self) -> Bool { @is_pinching and @owner?.is_finger == true }

pub fn Grip.ignores(self, pointer: Pointer, is_stroking: Bool) -> Bool {
  (@is_pinching and pointer.is_finger) or (is_stroking and @owner?.id != pointer.id)
}
