// Sweeps an eraser across pen strokes.

pub module

import ./ink/rect
import ./ink/stroke

pub trait PointData = stroke.PointData
pub type NoData = stroke.NoData
pub type Point<Data: PointData> = stroke.Point<Data>
pub type Stroke<Id: Equal + Copy + Owned, Data: PointData> = stroke.Stroke<Id, Data>
pub type InvalidStroke = stroke.InvalidStroke
pub type Rect = rect.Rect
