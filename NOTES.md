# Notes

## Open questions about the spec

None.

## Rules that must always hold

1. No frame beyond my elongation limit is kept.
2. A saturated star never counts toward a frame's width, elongation or sharpness.
3. Every frame that I name is either kept or rejected, and a rejected one has a true reason.
4. A frame that's within all of my limits, and whose stars aren't doubled, is kept.
5. Pixel sums and saturation counts are exactly what a plain loop gives.
6. The usable time is the exposure time of the kept frames, no more and no less.
7. My files are never changed.
8. A kept frame's weight is above 0 and at most 1, and the best one through each filter has 1.
9. No frame beyond my limit of black pixels is kept, and its noise never changes another frame's
   verdict or weight.
10. If any frame is readable, a run without marks prints exactly what `--stars` prints with the list
    from `--list-stars`, given the same frames and limits.
11. Every chosen star is fit in the frame that the list names.
12. The choice doesn't depend on the order in which I name the files.
13. An even slope under a star changes its shape and its light by no more than rounding, unless
    noise alone could give that slope. Then it's left in. That's up to about a quarter of the noise
    at the radius, and moves a bright star's width by under 0.005.
14. A trailed or doubled frame that was rejected on a level sky, before slopes were taken out, is
    still rejected, unless it was only just rejected. About 1 in 1,000 is now kept, where a faint
    second image lies near the radius.
15. A frame that's kept without `--min-time` is kept with it, and no frame's measurements change.
16. Nothing is taken back for a filter that already has enough.
17. A frame with over a tenth of its pixels saturated is never kept, and its figures never change
    another frame's verdict or weight.
18. Clear nights keep their verdicts, also on nebulae, sloping skies, vignetted frames and crowded
    fields.

## Other rules that a user would notice

- A frame is a FITS file with one plane of 16-bit pixels, mono or raw color. Any other file is
  rejected with a reason, even a frame that's been calibrated to floats.
- Each filter's stars are chosen or marked once, and the program follows them from frame to frame.
- A turned field isn't followed. On a frame 3,000 pixels wide, a turn of 1 degree loses the stars.
- The program picks frames and weights for a stacking program, and doesn't combine the picture.
- A frame's elongation is the median over its unsaturated marked stars, so that one double star or
  one bad corner doesn't reject it. Single stars of a kept frame may be past the limit.
- A pixel is saturated at `--saturation`, if that's given. Otherwise it's at the header's
  `SATURATE`, or at 65,000 if there's none (32,232 for signed pixels), or lower if the frame shows
  that it clips. It shows that if its brightest value is 255, 1,023, 4,095 or 16,383, or is over 255
  and shared by five pixels or more.
- Saturated stars with no flat top are scored, unless `--saturation` or `SATURATE` gives the level.
- One saturated pixel within the radius plus 4, even a hot one, makes a star saturated.
- A saturated star's flux still counts toward that star's best brightness, as a lower bound.
- A star isn't found if its peak is under about 12 times the noise, or if it's within the radius
  plus 4 of the frame's edge.
- Up to 12 marks, spread through the list, locate the field. Half of them have to be seen, and at
  least 3, or no star is found.
- Stars line up if at least three were measured, and three quarters of those are within a pixel (or
  a sixteenth of their length) of the median offset from their marks. One that's wider than the
  radius never does.
- Stars that don't line up are lost if they aren't round (1.3) and within the radius, and patches
  beside the marks show half of their light at least half as often as the marks' own do.
- They're also lost under a share of the best light, which is taken from the frames that line up, if
  there are any. It's 0.7, unless two thirds of their shares are within 1.25 times the median. Then
  it's 0.2, or 0.04 for round stars that are doubled or longer than the radius, and for trails of
  over 1.5 times the radius at over two thirds of the marks. `--min-transparency` doesn't change it.
- On glow or a steep slope, a mark's star is only seen if it stands 5 times the noise above what the
  glow on either side leads to. Sharp stars are looked for first. If none match, knots up to about
  50 pixels wide (or as wide as the radius) may be taken for soft ones.
- Marks are rounded to whole pixels before their distance is taken, in a straight line. One or two
  that count, in a section or before the first, are refused with "mark at least 3 stars", even if no
  frame needs them. A file with no mark and no section is refused with "no star is marked".
- A section's name is the filter's, case and all. It ends at the first `]` that's followed by
  nothing or by a comment. An empty section doesn't fall back on the marks before the first.
- In the list, a control character in a name is written as `\x0a` is. So are a `#` after a `]`, and a
  `\` before an `x`, in a filter's name.
- A star's peak is its brightest pixel that isn't hot, and its sky is a plane through the pixels of
  the peak's color, in the 4 beyond the radius. A peak within 2 pixels of the frame's edge isn't seen.
- A pixel is hot if it's 6 times as high as all within 2 pixels along its row, or along its column.
  Heights count from the lowest of those, and it has to be twice as high as that.
- A galaxy is wider than the radius, or over twice as wide as the median of the frame's stars that
  aren't. Width is along the short axis, at half of the smoothed height. Nothing saturated is a galaxy.
- Two peaks are one star unless the light between falls to half of the fainter. So a trail or a ring
  counts once. One that runs over 60 pixels from its peak (or 3 times the radius, if that's more),
  as a satellite's does, is no star.
- A neighbor's distance is a straight line between the brightest pixels. A fit star's pixel is
  wholly outside the outer tenth.
- A star that's too faint to be shown counts as a neighbor. A galaxy doesn't, but its light within
  the radius counts as glow.
- Of two fit stars that are as high, the one with the lower y comes first, and then the lower x.
- In the choice, a frame is doubled if its 30 highest fit stars show a jump, leaving out those that
  are the second images. So is it if 60 of its unsaturated stars, fit or not and taken evenly from
  top to bottom, show a jump of up to twice the radius plus 2. It's also doubled if the report would
  call it so with the chosen marks.
- The 30 frames that are tried include a filter's first and last. A file that's named by several
  paths goes by the first of them in byte order.
- A frame whose stars are longer than `--radius` is rejected, since their elongation can't be
  trusted.
- A frame's stars are doubled if more than half of the measured ones, and at least three, have a
  second image within 2 pixels of one offset. Offsets and distances are rounded to whole pixels
  first. The image has to be farther than the radius, and at most 50 pixels away, in a straight
  line.
- A second image's peak has to be over an eighth of its star's. It's separate if the light between
  them falls to half of the fainter peak, so a long trail isn't doubled.
- A second image has to stand out of the noise. If over a tenth of a frame is black, its noise can't
  show that, so the image has to be twice as high as the twentieth highest peak around its star.
- The distance in "doubled stars" is the median of the stars that agree. Of two jumps, it's the one
  that more stars show, or else the shorter.
- A frame that's over a tenth saturated still has its figures printed. It has no transparency if no
  frame with a say recorded any of its measured stars.
- A frame's black pixels are those at 0 ADU, blank borders included. It has none if any pixel is
  lower. Past `--max-black`, its noise is printed but compared with nothing. It has no say in the
  best width or light, unless only such frames through its filter have a width. It has no
  transparency if no frame with a say recorded any of its measured stars.
- A partly blank frame that's within `--max-black` is judged by the rest of it.
- A part of a frame is only taken for blocked if its noise is under 0.9 of the open sky's, and its
  stars are at most a quarter as dense. A hot pixel or a 2 by 2 clump is no star there. The open sky
  has to be an eighth of the frame, and a blurred edge counts as neither. A frame of under about
  8,000 pixels is too small to show a roof.
- A frame that's exactly at a limit is kept. Elongation is rounded up to a hundredth first, and of
  two middle stars the worse is the median.
- A figure in a reason gets more decimal places if it would read the same as its limit, and so does
  a weight that would read as 0.
- The noise leaves out a frame's blank parts, such as a black border, and is never under 0.29 of the
  step between the camera's values.
- Starlight is compared per second of exposure, and noise per square root of a second.
- A frame's best noise comes from itself and the frames through its filter that are near its length:
  the longer of the two is at most 1.25 times the shorter. Only those with a transparency of 0.8 or
  more count, if there are any. Width, light and weights are compared across all lengths.
- A frame with no start time, or with no exposure time between 0 and 24 hours, is unreadable. An
  unreadable file is listed last, and has no part in the timeline or the total time.
- A file that's named twice, by any path, is judged once. A name with no file is listed each time.
  A copy of a frame counts again.
- A frame with several faults lists them all, and the timeline files it under the first. The order
  is no marks or too few stars, focus, trailing, doubled stars, large stars, haze, bright sky, black
  pixels. But a frame that's over a tenth saturated lists only that, stars that are doubled or
  longer than `--radius` don't show haze, and their length is only listed if neither focus nor
  trailing is.
- `--min-time` compares exact times and unrounded weights. Only the summary rounds a shortfall down,
  as it does any time of a minute or more. It writes a control character in a filter's name as `�`.
- A frame that's taken back doesn't change the best width, light or noise. It can be its filter's
  best frame, and then the others' weights fall.
- A pause of over 15 minutes starts a new line of the timeline. Times are in UTC.
- `--radius` is from 4 to 255, so that moments stay exact, and `--search` is at most 2,000, since
  its time and memory grow with its square. A `--search` under 4 counts as 4.
- Following stars on glow makes small frames whose stars are over 10 pixels wide take about half as
  long again. A frame that shows its nebula but not its stars takes 2 to 5 times as long.
