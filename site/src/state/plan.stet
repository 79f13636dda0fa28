// The board as it's saved in this browser.
import storage
import ../rules/board { Board }
import ../rules/sample { sample_board }
import ./clock

live slot = storage.slot("board", Board())

pub live is_sample = @slot.found is none
pub live saved = @slot.found else sample_board(clock.now)
