NIGHT MOTH SERVICE MANUAL

                         +<-> U2 tile RAM   --> U3 tile latch   --+
                         |                                        +--> picture
  processor <-> U1 bus <-+<-> U4 sprite RAM --> U5 sprite latch --+
                buffer   |
                         +--> U6 tone RAM   --> U7 tone latch   -----> sound

  U8 video timers  frame moves the sprites, and blink changes the bottom line
  U9 tone timers   pitch drives the wave, fade quiets it, tempo changes note

U1 to U7 carry data bits D0 to D7, worth 01 02 04 08 10 20 40 80 in hex, and
address lines A0 to A7, worth the same. U6 and U7 have only A0 to A4.

WHAT'S IN MEMORY
  Tile RAM    00-7f  each tile's code. A0-A3 are its column and A4-A6 its row.
                     D0-D5 choose a glyph (0-9, A-Z, then scenery), D6 turns it
                     upside down, and D7 swaps its colors.
              80-ff  each tile's colors: D0-D3 for ink and D4-D7 for paper.
  Sprite RAM  00-7f  16 shapes. A0-A2 are the row and A3-A6 the shape. D7 is the
                     leftmost pixel.
              80-bf  16 sprites. A0-A1 choose x, y, shape or color, and A2-A5
                     the sprite. Color 0 hides it, and x and y wrap at 64.
  Tone RAM    00-1f  16 notes. A0 chooses pitch (8 Hz a step) or loudness, and
                     A1-A4 the beat. The processor can't read this RAM back.

READING THE SYMPTOMS
  Find the part first.
  - If picture and sound are both wrong, or both RAMs fail, look at U1.
  - If one RAM fails its patterns, it's that RAM.
  - If the picture is wrong but the patterns pass, it's a latch or a timer.
  - If only the sound is wrong, it's U6, U7 or U9. Run `timers` to check U9, and
    then probe U7's data bits and U6's address lines.
  Then find the lines.
  - A stuck bit makes every wrong value off by the same power of two. `zeros`
    shows one that's stuck high, and `ones` one that's stuck low.
  - In a sound test, that holds for `loud`, and for pitch in steps of 8 Hz. But
    a note that's heard below 40 Hz fades before its first pulse, so its `loud`
    reads too low. Go by the other notes.
  - Joined lines make things repeat. If either is low then both are, so three
    addresses reach one cell. In the `address` pattern, address 00 reads back
    as the higher line's worth, and the next address with that value is the
    lower line's.
  - A joined RAM repeats the last of the three that was written, and a joined
    latch repeats the first. A joined U1 leaves two of them full of junk.
  - A stuck bit sounds the same in U6 and U7. Probe it at U6 to tell which.

USING THE PROBE
  `probe U3 A5` writes the checker pattern to the part's RAM (the tile RAM, for
  U1), and then fetches each address once. It watches U1 during the writes, and
  any other part during the fetches. A pin shows its line as it leaves the part.
  - A good pin pulses, high for half of the accesses: 128 of 256, or 16 of 32.
  - A stuck bit reads steady low or steady high. Data goes from U1 to the RAM
    and then the latch, and the first of those where it's steady is at fault.
  - Joined lines are each high for a quarter: 64 of 256, or 8 of 32. A fetch's
    address goes through the latch and then the RAM, and the first of those that
    reads a quarter is at fault. Lines that are joined in U1 read so only at U1.
  - A data bit that pulses, but not for half, isn't stuck. Joined address lines
    are mixing up the cells, so probe those next.
  Those counts come from the counter probe. The lamp probe (`--probe lamp`)
  watches the same traffic but has no counter. It shows just `Steady low.` if
  the line is never high, `Steady high.` if it always is, or else `Pulsing.`
  - A stuck bit reads steady at the same pins, so trace it in the same way.
  - Joined lines pulse like good ones, and so do the data bits that they mix up.
    Find them from the patterns, the test cards and the sound instead.
