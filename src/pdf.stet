// Writes pages as a PDF.

// A scan's resolution, in pixels to the inch.
pub type Dpi = Int where 50 <= it <= 2400
