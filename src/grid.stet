// A mosaic's grid of cells.
import json { Json }

pub const max_side = 512

pub type Side = Int where 1 <= it <= max_side

pub data Grid is Json { width: Side, height: Side }
