// Distances are whole numbers, in any unit that the caller likes. The comments call it a pixel.

// A distance along the rail. The limit is that of a 32-bit screen coordinate.
pub type Length = Int where 0 <= it <= 0x7fff_ffff

// The length of something that can't be empty, such as a label.
pub type Extent = Int where 1 <= it <= 0x7fff_ffff
