// Plane geometry in whole millimeters. x runs east and y runs north.
import bytes { Bytes }
import json { Json }

pub data Point { x: Int, y: Int }

pub Point is Json, Bytes

pub Point is Shown {
  fn text(self) -> Text { "{@x},{@y}" }
}
