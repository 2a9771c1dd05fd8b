// Plans how boxes travel from one layout to another, so that few pass through each other.

pub module

import ./geometry

pub type Coordinate = geometry.Coordinate

pub type Rect = geometry.Rect
pub type BadRect = geometry.BadRect
