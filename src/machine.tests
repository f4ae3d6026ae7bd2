// Lets another file's test change a frame, which only this module can.
pub fn overwrite(edit running: Machine, slot: Int, bits: u64) { running.frame[slot] = bits }
