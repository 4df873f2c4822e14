# Museum table gestures

A library for a C touch controller that follows many fingers at once, and decides which are tapping,
dragging, pinching or rotating.
