// The options that count from 1, such as the frame limit, a jam's number and the depth.
pub type Count = Int where it >= 1, "must be at least 1"
