// Which form is open. A new town or parcel gets its id as the form opens, so saving twice can't
// add it twice. The id is random so that two tabs don't choose the same one.
pub type Form = town(id: Int) | parcel(id: Int)

pub var open: Form? = none

fn new_id() -> Int { Random.below(1 << 50) }

pub fn add_town() { @open = :town(new_id()) }

pub fn edit_town(id: Int) { @open = :town(id) }

pub fn add_parcel() { @open = :parcel(new_id()) }

pub fn edit_parcel(id: Int) { @open = :parcel(id) }

pub fn close() { @open = none }
