# A lower triangle. Perth to Inverness was miscopied: it should be 112.
units: miles
Aberdeen
127  Edinburgh
147   47  Glasgow
104  156  169  Inverness
 87   44   59  312  Perth
  -  132  108   65  103  Fort William
