The parish choir's winter concert, on the theme of John 3:16.
Don't miss the descant at 9:40! We sing live every Sunday at 7:30 PM EST.

🎵 Programme 🎵
1. Processional ........ 2:45
2. Magnificat (Luke 1:46) ........ 6:10
3. In the Bleak Midwinter ........ 4:32
4. Silent Night ........ 3:18
Total: 16:45

In other news, the tenors beat the basses 25:21 at volleyball.

Correction: 9:05 The setting is Darke's, not Holst's
