# Notes

## Open questions about the spec
- **What makes a filter fail?** The spec gives limits only for bands. Here a filter also fails if it
  oscillates after silence or its output stops being finite. A broken scaling or delay check and a
  clipping level are reported, but don't fail it, since a limiter is meant to behave that way.
- **Does an offset break scaling?** Here it doesn't. What the filter puts out from its initial state
  with no input is subtracted first, so a warm start or a controller's bias still counts as linear.

## Rules that must always hold
1. Every trial starts from the initial state that I supplied.
2. Each tone is measured over a whole number of cycles.
3. A response that hasn't settled is marked inconclusive, and never gives me a number or a pass.
4. When the scaling check fails, I get separate results for each amplitude.
5. A pass means that every band was measured and kept its limits, and a violation is a real reading.
6. A narrow peak doesn't slip between the frequencies that were measured.
7. My filter is never given a larger sample than I allowed.
