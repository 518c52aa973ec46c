# Notes

## Open questions
- **Is the spacing the usual gap or the widest one?** The brief only says that a gap has to exceed it before a gill starts. Here it's that threshold, so a gap that has just been split is narrower than the spacing.
- **Should the diagram be mirrored?** A cap that's turned over is the mirror image of its print. Here the diagram isn't mirrored, so that it can be laid over the print.
- **May spores land under the stem?** The brief only says that none are released there. Here the cut stem stands on the paper, so its patch stays blank even in a draft.

## Rules that must always hold
1. A new gill starts only where the gap exceeds the spacing that I chose.
2. Gills never cross.
3. No spores are released from the stem.
4. A longer night keeps every spore of a shorter one in the same place.
5. The gills or pores fill the cap that I described, and stay inside it.
6. The diagram shows the underside that made the print, and the same description always gives the same pictures.
