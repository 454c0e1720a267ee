// What a pointer or a key can do in the bath. A stroke is a press and any number of drags, and ends
// when it's released or taken back.
import ./grid { Direction, Point }
import ./workbench { Tool }

pub type Gesture = press(Tool, Point, Direction) | drag(Point) | release | take_back
