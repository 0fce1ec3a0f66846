/* The page has four layouts, and this file alone says which windows get each. The last that fits
   wins. Sizes are in pixels here, at the usual 16 to a rem.

   --layout  Windows                                    The notes are    What scrolls
   wide      over 896 wide                              beside the map   the page
   narrow    up to 896 wide                             under the map    the page
   short     landscape and at least 560 wide, if        beside the map   the notes
             they're up to 896 wide or up to 640 high
   upright   portrait and at least 664 high             under the map    the notes

   The last two are also --fitted, since they keep the whole board in the window. Each of them has
   a tighter form for a phone:

   --phone   Windows
   sideways  short and up to 448 high
   upright   upright and up to 768 high

   Every other file styles its own parts, and asks for a layout by name, as in
   `@container style(--layout: narrow)`. A few details, such as the tagline and the size of the
   map's figures, go by the window's width in any layout. */
:root {
  --layout: wide;
  --fitted: no;
  --phone: none;

  @media (width <= 56rem) { --layout: narrow }

  @media (orientation: landscape) and (width >= 35rem) and ((width <= 56rem) or (height <= 40rem)) {
    --layout: short;
    --fitted: yes;

    @media (height <= 28rem) { --phone: sideways }
  }

  @media (orientation: portrait) and (height >= 41.5rem) {
    --layout: upright;
    --fitted: yes;

    @media (height <= 48rem) { --phone: upright }
  }
}
