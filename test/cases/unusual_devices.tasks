task arm period 200: run 2, wait 9 3d_camera, run 2, wait 4 s1, run 1
task meter period 300: run 3, wait 6 mjölk, run 1, wait 2 rms, run 1
