/* This lists the page's layouts, and the windows that get each. A rem is usually 16 pixels.

   Older browsers have no way to share a query by name, so the page doesn't load this file. Each
   style sheet copies the queries that it needs, with their names in comments.
   src/styles.tests names any copy that differs, and checks that the entries here agree. */

/* --- The layouts, of which a window gets exactly one --- */

/* The notes are beside the map, and the page scrolls. */
@custom-media --wide (orientation: landscape) and (width > 56rem) and (height > 40rem);

/* The notes are under the map, and the page scrolls. */
@custom-media --narrow
  (orientation: landscape) and (width < 35rem), (orientation: portrait) and (height < 41.5rem);

/* The notes are beside the map, and scroll by themselves. */
@custom-media --short
  (orientation: landscape) and (width >= 35rem) and ((width <= 56rem) or (height <= 40rem));

/* The notes are under the map, and scroll by themselves. */
@custom-media --upright (orientation: portrait) and (height >= 41.5rem);

/* --- The tighter forms of short and upright, for a phone --- */

@custom-media --sideways-phone (orientation: landscape) and (width >= 35rem) and (height <= 28rem);
@custom-media --upright-phone (orientation: portrait) and (height >= 41.5rem) and (height <= 48rem);

/* --- Several layouts at once --- */

/* Short and upright, which keep the whole board in the window. */
@custom-media --fitted
  (orientation: landscape) and (width >= 35rem) and ((width <= 56rem) or (height <= 40rem)),
  (orientation: portrait) and (height >= 41.5rem);

@custom-media --not-wide (orientation: portrait) or (width <= 56rem) or (height <= 40rem);

/* --- Details that go by the window, in any layout --- */

@custom-media --no-tagline (width <= 68rem);
@custom-media --large-figures (width <= 36rem);
@custom-media --no-pencil-icon (orientation: landscape) and (width <= 40rem);
