# Notes

## Open questions about the spec

None.

## Rules that must always hold

1. No frame beyond my elongation limit is kept.
2. A saturated star never counts toward a frame's width, elongation or sharpness.
3. A clipped frame is never kept. That's one beyond my limit of black pixels, or with over a tenth
   of its pixels saturated. No other frame's verdict or weight is changed by a black frame's noise,
   or by any figure of a saturated one.
4. Every frame that I name is either kept or rejected, and a rejected one has a true reason.
5. A frame that's within all of my limits, and whose stars aren't doubled, is kept.
6. A kept frame's weight is above 0 and at most 1, and the best one through each filter has 1.
7. A frame that's kept without `--min-time` is kept with it, and no frame's measurements change.
   Nothing is taken back for a filter that already has enough.
8. The usable time is the exposure time of the kept frames, no more and no less.
9. Pixel sums and saturation counts are exactly what a plain loop gives.
10. An even slope under a star, for each color, changes its shape and its light by no more than
    rounding, unless noise alone could give that slope. Then it's left in. That's up to about a
    quarter of the noise at the radius, and moves a bright star's width by under 0.005.
11. If any frame is readable, a run without marks prints exactly what `--stars` prints with the list
    from `--list-stars`, given the same frames and limits.
12. Every chosen star is fit in the frame that the list names.
13. The choice doesn't depend on the order in which I name the files.
14. My files are never changed.

## Other rules that a user would notice

### Files and options

- A file is unreadable unless it has one plane of 16-bit pixels, a start time, and an exposure time
  between 0 and 24 hours. So a frame that's been calibrated to floats is unreadable. Such a file
  is listed last, with its reason, and has no part in the timeline or the total time.
- A file that's named twice, by any path, is judged once. A name with no file is listed each time.
- `--radius` is from 4 to 255, so that moments stay exact, and `--search` is at most 2,000, since
  its time and memory grow with its square. A `--search` under 4 counts as 4.

### Marks

- Marks are rounded to whole pixels. One that's at most 6 pixels, in a straight line, from an earlier
  one that counts in its section is that same mark. One or two that count, in a section or before the
  first, are refused with "mark at least 3 stars", even if no frame needs them. A file with no mark
  and no section is refused with "no star is marked".
- A section's name is the filter's, case and all. It ends at the first `]` that's followed by
  nothing or by a comment. A repeated section is refused, and an empty one doesn't fall back on the
  marks before the first.
- In the list, a control character in a name is written as `\x0a` is. So are a `#` after a `]`, and a
  `\` before an `x`, in a filter's name.

### Choosing stars

- The 30 frames that are tried include a filter's first and last. The rest are only tried if none of
  those will do. A frame will do if it has three fit stars, and isn't doubled or clipped. A file
  that's named by several paths goes by the first of them in byte order.
- A frame shows a star whose peak is at least 30 times the noise above its own sky, and heights count
  from there. The peak is its brightest pixel that isn't hot, and its sky is a plane through the
  pixels of the peak's color, in the 4 beyond the radius. A peak within 2 pixels of the frame's edge
  isn't seen.
- A pixel is hot if it's 6 times as high as all within 2 pixels along its row, or along its column.
  Heights count from the lowest of those, and it has to be twice as high as that.
- A galaxy is wider than the radius, or over twice as wide as the median of the frame's stars that
  aren't. Width is along the short axis, at half of the smoothed height. Nothing saturated is a galaxy.
- Two peaks are one star unless the light between falls to half of the fainter. So a trail or a ring
  counts once. One that runs over 60 pixels from its peak (or 3 times the radius, if that's more),
  as a satellite's does, is no star.
- A star is fit, round or not, if:
  - it would be measured, unsaturated, if it were marked;
  - its peak is less than halfway from the sky to the saturation level;
  - its peak is wholly outside the frame's outer tenth on every side;
  - no other star peaks over an eighth as high within twice the radius, in a straight line. One
    that's too faint to be shown counts. A galaxy doesn't, but its light counts as glow; and
  - the glow in its square varies by no more than 1/32 of its height, plus the noise, once any even
    slope is out. The glow runs from the square's darkest tenth up to the highest level that a whole
    circle stays above, whose radius is the star's width. Circles on the star itself are left out,
    so its wings, its trail and faint neighbors don't count.
- The highest fit stars are marked. Of two that are as high, the one with the lower y comes first,
  and then the lower x.

### Finding and losing stars

- Up to 12 marks, spread through the list, locate the field. Half of them have to be seen, and at
  least 3, or no star is found.
- On glow or a steep slope, a mark's star is only seen if it stands 5 times the noise above what the
  glow on either side leads to. Sharp stars are looked for first. If none match, knots up to about
  50 pixels wide (or as wide as the radius) may be taken for soft ones.
- A star isn't found if its peak is under about 12 times the noise, or if it's within the radius
  plus 4 of the frame's edge.
- Stars that line up are always believed. They do if at least three were measured, and three quarters
  of those are within a pixel (or a sixteenth of their length) of the median offset from their marks.
  One that's wider than the radius never does. Other stars are all lost, so that their frame has no
  say in the best width or light, if either of these is true:
  - They aren't round (1.3) and within the radius, and patches beside the marks show half of their
    light at least half as often as the marks' own do.
  - They're under a share of the best light, which is taken from the unclipped frames that line up,
    if there are any. It's 0.7, unless two thirds of their shares are within 1.25 times the median.
    Then it's 0.2, or 0.04 for round stars that are doubled or longer than the radius, and for trails
    of over 1.5 times the radius at over two thirds of the marks. `--min-transparency` doesn't
    change it.

### Doubled stars

- A frame's stars are doubled if more than half of the measured ones, and at least three, have a
  second image within 2 pixels of one offset. Offsets and distances are rounded to whole pixels
  first. The reason gives the median distance of the stars that agree. Of two jumps, it's the one
  that more stars show, or else the shorter. A second image has to be:
  - farther than the radius, and at most 50 pixels away, in a straight line;
  - over an eighth as high as its star, with the light between them falling to half of the fainter
    peak, so that a long trail isn't doubled; and
  - clear of the noise. If over a tenth of a frame is black, whatever `--max-black` is, its noise
    can't show that, so the image has to be twice as high as the twentieth highest peak around its
    star.
- In the choice, a frame is doubled if that rule finds a jump with the chosen marks, or among its 30
  highest fit stars, leaving out those that are the second images. So is it if 60 of its unsaturated
  stars, fit or not and taken evenly from top to bottom, show a jump of up to twice the radius plus 2.

### Saturated and black pixels

- A pixel is saturated at `--saturation`, if that's given. Otherwise it's at the header's
  `SATURATE`, or at 65,000 if there's none (32,232 for signed pixels), or lower if the frame shows
  that it clips. It shows that if its brightest value is 255, 1,023, 4,095 or 16,383, or is over 255
  and shared by five pixels or more. One such pixel within the radius plus 4, even a hot one, makes
  a star saturated. Its flux still counts toward that star's best light, as a lower bound.
- A pixel is black at 0 ADU, unless any pixel of its frame is lower. A partly blank frame that's
  within `--max-black` is judged by the rest of it.
- A clipped frame's figures are printed, but its noise is compared with nothing, and it has no say in
  the best width or light. A frame that's only black does get that say if no unclipped one through
  its filter has a width. A clipped frame has no transparency if no frame with a say recorded any of
  its measured stars.

### Noise and roofs

- The noise leaves out a frame's blank parts, such as a black border, and is never under 0.29 of the
  step between the camera's values.
- A part of a frame is behind a roof if it's a level floor that's darker than the open sky, with under
  0.9 of its noise, and stars that are at most a quarter as dense. A hot pixel or a 2 by 2 clump is no
  star there. The open sky has to be an eighth of the frame, and a blurred edge counts as neither. A
  frame of under about 8,000 pixels is too small to show a roof.
- A frame's best noise comes from itself and the frames through its filter that are near its length:
  the longer of the two is at most 1.25 times the shorter. Only those with a transparency of 0.8 or
  more count, if there are any. Width, light and weights are compared across all lengths. Starlight
  is compared per second of exposure, and noise per square root of a second.

### Verdicts and the report

- A frame that's exactly at a limit is kept. Elongation is rounded up to a hundredth first, and of
  two middle stars the worse is the median. Single stars of a kept frame may be past the limit.
- A frame with several faults lists them all, and the timeline files it under the first. The order
  is no marks or too few stars, focus, trailing, doubled stars, large stars, haze, bright sky, black
  pixels. But a frame that's over a tenth saturated lists only that, stars that are doubled or
  longer than `--radius` don't show haze, and their length is only listed if neither focus nor
  trailing is.
- A figure in a reason gets more decimal places if it would read the same as its limit, and so does
  a weight that would read as 0.
- A pause of over 15 minutes starts a new line of the timeline. Times are in UTC.

### Topping up

- `--min-time` takes a whole number from 1 to 100000. It compares exact times and unrounded weights,
  and of two equal frames it takes the one that's listed first.
- A frame that's taken back doesn't change the best width, light or noise. It can be its filter's
  best frame, and then the others' weights fall.
- Falling short doesn't change the exit code. The summary rounds a shortfall down, as it does any
  time of a minute or more, and writes a control character in a filter's name as `�`.
