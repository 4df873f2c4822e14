  16 ms  tap began
 176 ms  tap finished
         open photograph 0
 512 ms  tap began
 544 ms  tap canceled
 560 ms  drag began
 896 ms  drag finished
 896 ms  pinch began
 944 ms  rotate began
1248 ms  pinch finished
1248 ms  rotate finished
The photograph is now 359 mm wide, and turned by 16 degrees.
1584 ms  tap began
1600 ms  tap canceled
1632 ms  drag began
1984 ms  drag finished
1984 ms  glide began
2416 ms  glide finished
It slid 250 mm after the finger left.
2736 ms  pinch began
3408 ms  pinch finished
A tug left it 600 mm from corner to corner.
