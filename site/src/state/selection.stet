// The parcel whose details are open.
pub var parcel_id: Int? = none

pub fn select(id: Int) { @parcel_id = id }

pub fn clear() { @parcel_id = none }
