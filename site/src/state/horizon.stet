// How far ahead the page looks.
import ./clock

pub const choices = [3, 5, 8]

pub var years = 3

// The first month that isn't projected.
pub live end = clock.now + 12 * @years

pub fn choose(count: Int) { @years = count }
