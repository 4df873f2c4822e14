# Notes

## Open questions about the spec
- **Can the sensor report a contact's size?** The spec gives only points, so a sleeve is recognized
  by how densely its points lie. Cloth that makes only a few contacts looks like fingers, and six
  fingertips that are bunched together look like cloth.
- **Does the firmware have an allocator?** The spec sets no limit on fingers, photographs or
  corners, so the library sets none and uses the heap.

## Rules that must always hold
1. A slightly wobbly tap still opens the photograph.
2. A drag never ends by opening a photograph.
3. When a second finger turns a drag into a pinch, the picture doesn't jump.
4. Every gesture that begins gets exactly one ending, so nothing is left stuck for the next visitor.
5. My finger stays with my photograph, even when someone else's passes close by.
6. A leaning sleeve doesn't open or move a photograph, and the rest of the table goes on working.
