# Half of a training tee. The front and back are cut on the fold, and the other half is the mirror
# image of this one. It has three faults: the back is 6 mm too long in size L, the sleeve's front
# notch has slipped in size M, and the neck is too tight in size S.
sizes S M L

fabric jersey along 20% across 60%
fabric rib along 20% across 90%

piece front jersey allowance 10
piece back jersey allowance 10
piece sleeve jersey allowance 10
piece band rib allowance 10

seam side front:hem-pit to back:hem-pit
seam shoulder front:neck-shoulder to back:neck-shoulder
seam underarm sleeve:front_cuff-front_pit to sleeve:back_cuff-back_pit
seam armhole sleeve:front_pit-back_pit to front:pit-shoulder back:shoulder-pit gather 8
seam neckline band:front-back to front:centre-neck back:neck-centre stretch 15%

allowance 25 front:waist-hem back:waist-hem sleeve:back_cuff-front_cuff
finished front:waist-hem back:waist-hem sleeve:back_cuff-front_cuff
fold front:centre-waist back:centre-waist band:front-front_top-back_top
finished band:back-back_top  # This is sewn to its own mirror image.

opening neck needs 595 605 615 doubled stitching 25% around neckline
opening cuff needs 330 350 370 around sleeve:back_cuff-front_cuff

outline front S
  waist=0,-25 hem=245,-25 pit=245,453.11 226.49,457.01 217.99,462.69 209.73,472.76 202.47,487.14
  196.89,505.38 notch=195.55,513.89 193.49,526.95 192.69,551.34 194.84,578.05 200.31,606.63
  shoulder=212.36,646.29 neck=76.52,693.54 72.94,662.97 69.16,647.66 63.92,634.6 57.41,623.65
  49.84,614.66 41.33,607.48 31.99,601.99 21.91,598.11 11.19,595.79 centre=0,595.02
outline front M
  waist=0,-25 hem=265,-25 pit=265,465.36 243.89,469.16 233.63,475.14 224.2,485.39 216.08,499.97
  209.85,518.58 notch=209.42,521.05 206,540.8 204.91,566.18 206.92,594.25 212.35,624.61
  shoulder=224.26,666.55 neck=79.47,713.26 75.89,682.36 72,666.54 66.56,653.03 59.8,641.7
  51.92,632.39 43.05,624.94 33.31,619.25 22.81,615.22 11.65,612.82 centre=0,612.02
outline front L
  waist=0,-25 hem=285,-25 pit=285,477.55 261.37,481.27 249.33,487.51 238.68,497.97 229.68,512.77
  notch=223.53,529.76 222.8,531.77 218.5,554.65 217.12,581.01 219,610.44 224.39,642.57
  shoulder=236.15,686.79 neck=82.43,733.02 78.85,701.76 74.83,685.43 69.2,671.47 62.19,659.75
  54,650.11 44.77,642.41 34.64,636.51 23.71,632.33 12.1,629.85 centre=0,629.02

outline back S
  waist=0,-25 hem=245,-25 pit=245,453.05 227.2,456.94 220,462.26 213.16,472.08 207.32,486.45
  202.99,504.86 notch=200.42,526.71 200.42,526.72 notch=200.17,535.81 199.74,551.47 201.04,578.59
  204.37,607.57 shoulder=211.34,646.64 neck=79.6,692.47 74.35,680.65 72.22,678.39 68.11,675.69
  62.06,673.01 54.36,670.61 45.28,668.59 35.08,667.02 23.99,665.89 12.23,665.22 centre=0,665
outline back M
  waist=0,-25 hem=265,-25 pit=265,465.32 244.54,469.11 235.61,474.8 227.64,484.78 220.94,499.31
  215.95,518.08 notch=213.8,534.03 212.92,540.59 notch=212.83,543 211.95,566.3 213.11,594.76
  216.39,625.5 shoulder=223.28,666.87 neck=82.46,712.3 77.27,700.41 75.03,697.99 70.73,695.16
  64.43,692.36 56.41,689.84 46.98,687.74 36.38,686.1 24.87,684.93 12.67,684.23 centre=0,684
outline back L
  waist=0,-31 hem=285,-31 pit=285,477.52 261.98,481.23 251.26,487.24 242.11,497.43 234.55,512.15
  228.91,531.29 notch=227.42,541.19 notch=225.93,551.08 225.42,554.44 224.17,581.13 225.18,610.93
  228.41,643.42 shoulder=235.22,687.07 neck=85.33,732.15 80.19,720.16 77.83,717.6 73.34,714.63
  66.79,711.7 58.47,709.08 48.67,706.89 37.69,705.18 25.76,703.96 13.12,703.24 centre=0,703

outline sleeve S
  back_cuff=-162.44,-25 front_cuff=168.16,-25 front_pit=194.24,118.43 162.78,122.92 145.98,130.58
  130.84,142.3 116.52,157.18 notch=113.49,160.77 102.3,173.99 87.34,191.36 70.61,207.84
  51.03,221.84 27.67,231.53 notch=-0.02,235.08 -26.96,231.51 -49.7,221.78 -68.72,207.73
  -84.93,191.24 notch=-95.96,178.03 -99.43,173.87 notch=-102.51,170.11 -113.2,157.06
  -127.06,142.19 -141.69,130.51 -157.84,122.9 back_pit=-188.51,118.39
outline sleeve M
  back_cuff=-175.09,-25 front_cuff=180.93,-25 front_pit=206.71,124.49 173.69,129.05 155.54,137.06
  139.26,149.27 123.91,164.71 notch=120.94,168.11 108.71,182.11 92.73,200.07 74.9,217.07
  54.09,231.49 29.32,241.43 notch=-0.02,245.08 -28.59,241.42 -52.72,231.43 -72.96,216.98
  -90.27,199.96 -105.77,182 notch=-106.42,181.24 notch=-113,173.47 -120.52,164.6 -135.39,149.17
  -151.15,137 -168.65,129.03 back_pit=-200.86,124.45
outline sleeve L
  back_cuff=-187.9,-25 front_cuff=193.84,-25 front_pit=219.34,130.55 184.75,135.17 165.23,143.54
  147.79,156.23 notch=135.17,168.55 131.4,172.23 115.2,190.22 98.2,208.76 79.26,226.3 57.19,241.12
  30.99,251.33 notch=-0.02,255.07 -30.25,251.32 -55.8,241.07 -77.28,226.21 -95.69,208.66
  -112.22,190.12 notch=-117.09,184.55 notch=-123.78,176.9 -127.95,172.12 -143.86,156.14
  -160.76,143.48 -179.62,135.16 back_pit=-213.4,130.51

outline band S
  front=0,-10 notch=120.85,-10 back=209.72,-10 back_top=209.72,20 front_top=0,20
outline band M
  front=0,-10 notch=124.91,-10 back=216.64,-10 back_top=216.64,20 front_top=0,20
outline band L
  front=0,-10 notch=128.96,-10 back=223.55,-10 back_top=223.55,20 front_top=0,20
