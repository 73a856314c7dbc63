// A row of numbers that fills one of the widest vectors.

import masks

pub const lanes = 16
pub type Row = [i32; lanes]

pub inline fn has_negative(row: Row) -> Bool { masks.bitmask_x16(k => row[k] < 0) != 0 }
