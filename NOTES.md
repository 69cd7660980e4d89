# Notes

## Open questions about the spec

- **What format are the exposures in?** The spec doesn't say. The program reads what astronomy
  cameras write: FITS with one plane of 16-bit pixels, mono or raw color. Any other file is rejected
  with a reason. That includes frames already calibrated to floats.
- **Who marks the stars?** The user does, once, in a text file. The program follows them from frame
  to frame.
- **What is a frame's elongation?** The median over its unsaturated marked stars, so that one double
  star or one bad corner doesn't reject a frame. Single stars of a kept frame may be past the limit.
- **Does the program combine the picture?** No. It picks frames and weights for a stacking program.

## Rules that must always hold

1. No frame beyond my elongation limit is kept.
2. A saturated star never counts toward a frame's width, elongation or sharpness.
3. Every frame that I name is either kept or rejected, and a rejected one says why.
4. A frame that's within all of my limits is kept.
5. Pixel sums and saturation counts are exactly what a plain loop gives.
6. The usable time is the exposure time of the kept frames, no more and no less.
7. My files are never changed.
