// This has a module to itself, since `must not panic` covers all that the marks' parser imports.

// A pixel's column and row, counted from 0.
pub data Point { x: Int, y: Int }
