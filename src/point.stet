// Places in a frame. They're apart from Rect, since `must not panic` covers all that the marks'
// parser imports.

// A pixel's column and row, counted from 0.
pub data Point { x: Int, y: Int }

// How far one place is from another, to a fraction of a pixel.
pub data Offset { x: F64, y: F64 }
