  16 ms  tap began
 176 ms  tap finished
         open photograph 0
 448 ms  tap began
 480 ms  tap canceled
 496 ms  drag began
 832 ms  drag finished
 832 ms  pinch began
 880 ms  rotate began
1184 ms  pinch finished
1184 ms  rotate finished
The photograph is now 359 mm wide, and turned by 16 degrees.
